#!/usr/bin/env python3
"""Times the results of large surveys against an earlier build, by turns on one database. Each has to
be the same reply, and take at most 10% longer by the medians. It needs psql, the two builds in PROGRAM
and BEFORE, PORT and the port after it, and an empty database in DATABASE_URL, which it empties again
for each story. To run only some of the stories, pass their names."""
import json
import os
import statistics
import sys
import time

sys.path.insert(0, os.path.join(os.path.dirname(__file__), "..", "test"))
import filling
from harness import (PORT, analyze, answer, create_survey, empty_database, send, server, stop_autovacuum,
                     submit, yes_or_no)

CALLS, MOST_RATIO = 8, 1.1
PEOPLE = 50_000
ONLY_NO = "?question=q0&choice=no"
too_slow = []


def submitted_survey(questions, people):
    author, survey = create_survey([yes_or_no(number) for number in range(questions)])
    filling.add_results(survey, people, questions)
    return author, survey


def short_survey():
    return submitted_survey(3, range(1001, 1001 + PEOPLE))


def tiny_surveys():
    for _ in range(300):
        author, survey = create_survey([yes_or_no(0)])
        answer(author, survey, "q0")
        submit(author, survey)


def compare(when, author, survey, route, calls=CALLS):
    """Returns the reply."""
    times, replies = {PORT: [], PORT + 1: []}, set()
    for turn in range(calls):
        for port in sorted(times, reverse=turn % 2):
            began = time.monotonic()
            with send(author, "GET", survey + route, port=port) as reply:
                assert reply.status == 200, (route, reply.status)
                body = reply.read()
            times[port].append(time.monotonic() - began)
            replies.add(body)

    now, before = map(statistics.median, times.values())
    line = f"{when}, {route}: {now:.4f} s, from {before:.4f} s ({now / before - 1:+.0%})"
    print(line, flush=True)
    if now > MOST_RATIO * before:
        too_slow.append(line)
    assert len(replies) == 1, f"{when}, {route}: the replies differ"
    return body


def compare_short(when, author, survey, query="", yes=37_500, no=12_500):
    summary = json.loads(compare(when, author, survey, "/summary" + query))
    assert summary["responses"] == yes + no
    assert [[each["picked"] for each in entry["choices"]] for entry in summary["questions"]] == [[yes, no]] * 3
    assert compare(when, author, survey, "/export" + query).count(b"\n") == 1 + 3 * (yes + no)


def before_and_after_analyze(story):
    yield f"{story}, never analyzed"
    analyze()
    yield f"{story}, analyzed"


def alone():
    author, survey = short_survey()
    for when in before_and_after_analyze("alone"):
        compare_short(when, author, survey)


def beside():
    tiny_surveys()
    author, survey = short_survey()
    for when in before_and_after_analyze("beside tiny surveys"):
        compare_short(when, author, survey)
        compare_short(when, author, survey, ONLY_NO, yes=0)


def late():
    tiny_surveys()
    analyze()
    compare_short("after tiny surveys were analyzed", *short_survey())


def long():
    author, survey = submitted_survey(50, range(11_000, 1000, -1))
    for when in before_and_after_analyze("50 questions"):
        assert json.loads(compare(when, author, survey, "/summary"))["responses"] == 10_000
        lines = compare(when, author, survey, "/export").splitlines()[1:]
        assert [int(line.split(b",")[0]) for line in lines] == sorted([*range(1, 10_001)] * 50)
        page = json.loads(compare(when, author, survey, "/responses", calls=200))  # It takes milliseconds.
        assert [each["number"] for each in page["items"]] == [*range(1, 21)]


STORIES = {story.__name__: story for story in [alone, beside, late, long]}
for name in sys.argv[1:] or STORIES:
    empty_database()
    with server(), server(PORT + 1, os.environ["BEFORE"]):
        stop_autovacuum()
        STORIES[name]()

assert not too_slow, "these took too long:\n" + "\n".join(too_slow)
