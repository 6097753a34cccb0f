#!/usr/bin/env python3
"""Edits a survey that has 10,000 unfinished responses of 50 answers each, while its respondents
keep sending answers. It needs psql, and PROGRAM, PORT and an empty database in DATABASE_URL."""
import os
import sys
import time
from concurrent.futures import ThreadPoolExecutor

sys.path.insert(0, os.path.join(os.path.dirname(__file__), "..", "test"))
import filling
from harness import answer, create_survey, edit, invite, removal, server, sql, timed, yes_or_no

with server(), ThreadPoolExecutor(64) as pool:
    author, survey = create_survey([yes_or_no(number) for number in range(50)])
    neighbor, other_survey = create_survey([yes_or_no(0)])
    people = [invite(author, survey) for _ in range(60)]
    for number in range(50):
        answer(author, survey, f"q{number}")
    with timed("setting up"):
        filling.add_responses(survey, range(1001, 11000), filling.COPIES)

    with timed("an edit that costs no answer"):
        assert edit(author, survey, [{"op": "move_question", "question": "q0"}])["impact"]["at_risk"] == []

    with timed("an edit that costs 100,000 answers"):
        removed = [f"q{n}" for n in range(40, 50)]
        editing = pool.submit(edit, author, survey, [removal(each) for each in removed], revision=2)
        time.sleep(0.3)
        waiting = [pool.submit(answer, person, survey, "q1") for person in people]
        time.sleep(0.3)
        with timed("meanwhile, an answer to another survey"):
            answer(neighbor, other_survey, "q0")
        edit_had_finished = editing.done()
        assert editing.result()["impact"]["at_risk"] == removed

    assert int(sql("select count(*) from lost_answer")) == 100_000
    for each in waiting:
        each.result()
    assert not edit_had_finished, "another survey had to wait for the edit"
