#!/usr/bin/env python3
"""Edits a survey that has 10,000 unfinished responses of 50 answers each, while its respondents
keep sending answers. It needs psql, and PROGRAM, PORT and an empty database in DATABASE_URL."""
import os
import subprocess
import sys
import time
from concurrent.futures import ThreadPoolExecutor

sys.path.insert(0, os.path.join(os.path.dirname(__file__), "..", "test"))
from harness import create_survey, invite, ok, server, timed, yes_or_no

COPY_RESPONSE = """
    insert into response select survey_id, n from response, generate_series(1001, 10999) n;
    insert into answer (survey_id, account_id, question, version, revision, section_title, choices)
    select survey_id, n, question, version, revision, section_title, choices
    from generate_series(1001, 10999) n, answer order by n"""

with server(), ThreadPoolExecutor(64) as pool:
    author, survey = create_survey([yes_or_no(number) for number in range(50)])
    neighbor, other_survey = create_survey([yes_or_no(0)])
    people = [invite(author, survey) for _ in range(60)]
    answer = {"revision": 1, "choices": ["yes"]}
    for number in range(50):
        ok(author, "PUT", f"{survey}/response/answers/q{number}", answer)
    with timed("setting up"):
        subprocess.run(["psql", "-q", os.environ["DATABASE_URL"], "-c", COPY_RESPONSE], check=True)

    def edit(revision, edits):
        return ok(author, "POST", f"{survey}/edits", {"revision": revision, "edits": edits})["impact"]

    with timed("an edit that costs no answer"):
        assert edit(1, [{"op": "move_question", "question": "q0"}])["at_risk"] == []

    with timed("an edit that costs 100,000 answers"):
        removals = [{"op": "remove_question", "question": f"q{n}"} for n in range(40, 50)]
        editing = pool.submit(edit, 2, removals)
        time.sleep(0.3)
        path = f"{survey}/response/answers/q1"
        waiting = [pool.submit(ok, person, "PUT", path, answer) for person in people]
        time.sleep(0.3)
        with timed("meanwhile, an answer to another survey"):
            ok(neighbor, "PUT", f"{other_survey}/response/answers/q0", answer)
        was_held_up = editing.done()
        assert editing.result()["at_risk"] == [removal["question"] for removal in removals]

    count = ["psql", "-qAt", os.environ["DATABASE_URL"], "-c", "select count(*) from lost_answer"]
    assert int(subprocess.check_output(count)) == 100_000
    for each in waiting:
        each.result()
    assert not was_held_up, "another survey had to wait for the edit"
