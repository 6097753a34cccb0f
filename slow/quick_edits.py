#!/usr/bin/env python3
"""Times edits just after a rush of answers (`rush`), or beside thousands of tiny surveys (`tiny`).
Every row goes in through the routes. It takes one of those two words, and needs psql, and PROGRAM,
PORT and an empty database in DATABASE_URL."""
import os
import sys
import time
from concurrent.futures import ThreadPoolExecutor

sys.path.insert(0, os.path.join(os.path.dirname(__file__), "..", "test"))
from harness import (analyze, answer, call, create_survey, edit, invite, ok, removal, server,
                     stop_autovacuum, submit, yes_or_no)

QUESTIONS = 20


def survey_with(people):
    author, survey = create_survey([yes_or_no(number) for number in range(QUESTIONS)])
    return author, survey, [invite(author, survey) for _ in range(people)]


def answer_all(survey, people):
    """Every second one submits."""
    def respond(at):
        for number in range(QUESTIONS):
            answer(people[at], survey, f"q{number}")
        if at % 2:
            submit(people[at], survey)

    with ThreadPoolExecutor(3) as pool:
        list(pool.map(respond, range(len(people))))


def remove_quickly(author, survey, revision, question):
    began = time.monotonic()
    report = edit(author, survey, [removal(question)], revision)
    took = time.monotonic() - began
    print(f"removing {question}: {took:.2f} s", flush=True)
    assert took < 1
    return report["impact"]


def rush():
    _, first, people = survey_with(100)
    answer_all(first, people)
    author, survey, (*people, last) = survey_with(1001)
    analyze()
    answer_all(survey, people)

    with ThreadPoolExecutor(6) as pool:
        editing = pool.submit(remove_quickly, author, survey, 1, "q1")
        time.sleep(0.5)
        answers = [pool.submit(answer, last, survey, f"q{n}", via=call) for n in range(2, 7)]
        statuses = [each.result()[0] for each in answers]
        assert statuses == [204] * 5, statuses
        assert editing.result() == {"unfinished": 500, "at_risk": ["q1"]}

    for person in people[::2]:
        shown = ok(person, "GET", f"{survey}/response")
        assert len(shown["answers"]) == 19 and shown["lost"] == [{"question": "q1", "reason": "removed"}]


def tiny():
    for _ in range(3000):
        author, survey = create_survey([yes_or_no(0)])
        answer(author, survey, "q0")
        submit(author, survey)

    author, survey, people = survey_with(3000)
    answer_all(survey, people)
    analyze()
    for number in range(10):
        assert remove_quickly(author, survey, number + 1, f"q{number}")["unfinished"] == 1500


with server():
    stop_autovacuum()
    {"rush": rush, "tiny": tiny}[sys.argv[1]]()
