#!/usr/bin/env python3
"""What happens to requests while a survey's edit is held up. psql holds it up, by locking an answer
that it has to delete."""
import contextlib
import subprocess
import time
from concurrent.futures import FIRST_COMPLETED, ThreadPoolExecutor, wait

from harness import (PSQL, add_member, answer, call, create_survey, edit, invite, new_token, ok, removal,
                     server, sql, yes_or_no)


def wait_until_blocked(request, count):
    """Waits until so many requests are waiting for locks in the database, with this one among them."""
    blocked = """select count(*) from pg_stat_activity
        where datname = current_database() and cardinality(pg_blocking_pids(pid)) > 0"""
    while int(sql(blocked)) < count:
        assert not request.done()
        time.sleep(0.05)


@contextlib.contextmanager
def held_up_removal(author, survey, question):
    """Gives the future of an edit, which is let go at the end of the block."""
    answer(author, survey, question)
    with subprocess.Popen(PSQL, stdin=subprocess.PIPE, stdout=subprocess.PIPE, text=True) as psql:
        print("begin; select 'locked' from answer for update;", file=psql.stdin, flush=True)
        assert psql.stdout.readline() == "locked\n"
        editing = pool.submit(edit, author, survey, [removal(question)], via=call)
        wait_until_blocked(editing, 1)
        yield editing


def respondents_are_told_to_try_again():
    """Other surveys go on working."""
    author, survey = create_survey([yes_or_no(0), yes_or_no(1)])
    neighbor, other_survey = create_survey([yes_or_no(0)])
    people = [invite(author, survey) for _ in range(40)]

    with held_up_removal(author, survey, "q1") as editing:
        waiting = [pool.submit(answer, person, survey, "q0", via=call) for person in people]
        time.sleep(1)
        answer(neighbor, other_survey, "q0")
        status, reply = wait(waiting, return_when=FIRST_COMPLETED).done.pop().result()
        assert (status, reply["code"]) == (429, "busy"), reply

    status, report = editing.result()
    assert (status, report["impact"]) == (200, {"unfinished": 1, "at_risk": ["q1"]}), report
    assert ok(author, "GET", f"{survey}/response")["lost"] == [{"question": "q1", "reason": "removed"}]
    for person, sent in zip(people, waiting):
        status, reply = sent.result()
        saved = len(ok(person, "GET", f"{survey}/response")["answers"])
        assert (status, saved) in [(204, 1), (429, 0)], (status, reply, saved)


def a_waiting_answer_is_refused_once_its_token_is_replaced():
    author, survey = create_survey([yes_or_no(0), yes_or_no(1)])
    account, ann = add_member(author, survey, "respondent")

    with held_up_removal(author, survey, "q1") as editing:
        answering = pool.submit(answer, ann, survey, "q0", via=call)
        wait_until_blocked(answering, 2)
        renewed = new_token(account)

    assert editing.result()[0] == 200
    status, reply = answering.result()
    assert (status, reply["code"]) == (401, "token_replaced"), reply
    assert ok(renewed, "GET", f"{survey}/response")["answers"] == []


with server(), ThreadPoolExecutor(41) as pool:
    respondents_are_told_to_try_again()
    a_waiting_answer_is_refused_once_its_token_is_replaced()
