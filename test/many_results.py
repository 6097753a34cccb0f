#!/usr/bin/env python3
"""Counts and exports 10,000 submitted responses of 50 answers each, while people go on answering.
Postgres's statistics miss the survey, as they may just after it has filled up."""
import contextlib
import json
import time
import zlib
from concurrent.futures import ThreadPoolExecutor

import filling
from harness import (analyze, answer, checksum, create_survey, edit, invite, ok, send, server,
                     stop_autovacuum, submit, timed, yes_or_no)

QUESTIONS, PEOPLE = 50, 10_000
TABLES = ["question_version", "response", "answer", "submission"]


def submitted_survey(count):
    """Every fourth response says no to everything."""
    author, survey = create_survey([yes_or_no(number) for number in range(QUESTIONS)])
    filling.add_results(survey, range(1001, 1001 + count), QUESTIONS)
    return author, survey


def lines_of(number):
    choice = "no" if number % 4 == 0 else "yes"
    end = f"1,answered,1,?,{choice},{choice.title()},{choice},\r\n"
    return "".join(f"{number},q{question},{end}" for question in range(QUESTIONS))


def export_of(numbers):
    header = "\ufeffresponse,question,same_since,status,version,prompt,choice,label,counted_as,text\r\n"
    return (header + "".join(map(lines_of, numbers))).encode()


def read(route):
    with send(author, "GET", survey + route) as reply:
        assert reply.status == 200, (route, reply.status)
        return reply.read()


def read_alone():
    with timed("the summary"):
        summary = read("/summary")
    entries = json.loads(summary)["questions"]
    assert len(entries) == QUESTIONS
    for entry in entries:
        assert [entry[count] for count in ["answered", "passed", "skipped", "absent"]] == [PEOPLE, 0, 0, 0]
        assert [(each["picked"], each["offered"]) for each in entry["choices"]] == [(7500, PEOPLE), (2500, PEOPLE)]

    with timed("the export"):
        export = read("/export")
    assert export == export_of(range(1, PEOPLE + 1)) and export.count(b"\n") == 1 + 500_000
    assert read("/export?question=q7&choice=no&after=100&limit=30") == export_of(range(104, 224, 4))
    return {"/summary": summary, "/export": export}


def answer_beside_a_crowd(bodies):
    routes = ["/summary", "/export"] * 20
    with ThreadPoolExecutor(len(routes)) as pool:
        reading = [pool.submit(checksum, author, survey + route) for route in routes]
        waits = []
        while not any(each.done() for each in reading):
            began = time.monotonic()
            answer(respondent, survey, "q0")
            waits.append(time.monotonic() - began)
            time.sleep(0.05)

    # A count doesn't depend on the machine's speed, as a time would.
    assert len(waits) >= 5, waits
    print(f"{len(waits)} answers before any reader finished, the slowest in {max(waits):.2f} s")
    for route, body in bodies.items():
        replies = [each.result() for asked, each in zip(routes, reading) if asked == route]
        whole = (200, zlib.crc32(body))
        assert whole in replies and all(reply == whole or reply[0] in (429, 503) for reply in replies), replies


def edit_beside_stalled_downloads(export):
    with contextlib.ExitStack() as stack:
        stalled = [stack.enter_context(send(author, "GET", f"{survey}/export")) for _ in range(5)]
        assert [reply.status for reply in stalled] == [200] * 5
        merge = {"op": "merge_choices", "question": "q0", "choices": ["yes", "no"], "into": {"id": "any", "label": "Any"}}
        edit(author, survey, [merge])
        submit(respondent, survey, revision=2)

        assert ok(author, "GET", f"{survey}/summary")["responses"] == PEOPLE + 1
        assert b"10001,q0,1,answered,1,?,yes,Yes,any,\r\n" in read(f"/export?after={PEOPLE}")
        assert stalled[0].read() == export


with server():
    stop_autovacuum(*TABLES)
    submitted_survey(200)
    analyze(*TABLES)
    with timed("setting up"):
        author, survey = submitted_survey(PEOPLE)
    respondent = invite(author, survey)

    bodies = read_alone()
    answer_beside_a_crowd(bodies)
    edit_beside_stalled_downloads(bodies["/export"])
