#!/usr/bin/env python3
"""While one survey's edit is held up, its respondents are told to try again, and other surveys go
on working. psql holds the edit up, by locking an answer that it has to delete."""
import os
import subprocess
import time
from concurrent.futures import FIRST_COMPLETED, ThreadPoolExecutor, wait

from harness import call, create_survey, invite, ok, server, yes_or_no

PSQL = ["psql", "-qAt", os.environ["DATABASE_URL"]]
ANSWER = {"revision": 1, "choices": ["yes"]}

with server(), ThreadPoolExecutor(41) as pool:
    author, survey = create_survey([yes_or_no(0), yes_or_no(1)])
    neighbor, other_survey = create_survey([yes_or_no(0)])
    people = [invite(author, survey) for _ in range(40)]
    ok(author, "PUT", f"{survey}/response/answers/q1", ANSWER)

    with subprocess.Popen(PSQL, stdin=subprocess.PIPE, stdout=subprocess.PIPE, text=True) as psql:
        print("begin; select pg_backend_pid() from answer for update;", file=psql.stdin, flush=True)
        holder = int(psql.stdout.readline())
        removal = {"revision": 1, "edits": [{"op": "remove_question", "question": "q1"}]}
        editing = pool.submit(ok, author, "POST", f"{survey}/edits", removal)
        blocked = f"select 1 from pg_stat_activity where {holder} = any(pg_blocking_pids(pid))"
        while not subprocess.check_output(PSQL + ["-c", blocked]):
            assert not editing.done()
            time.sleep(0.05)

        path = f"{survey}/response/answers/q0"
        waiting = [pool.submit(call, person, "PUT", path, ANSWER) for person in people]
        time.sleep(1)
        ok(neighbor, "PUT", f"{other_survey}/response/answers/q0", ANSWER)
        status, reply = wait(waiting, return_when=FIRST_COMPLETED).done.pop().result()
        assert (status, reply["code"]) == (429, "busy"), reply

    assert editing.result()["impact"] == {"unfinished": 1, "at_risk": ["q1"]}
    assert ok(author, "GET", f"{survey}/response")["lost"] == [{"question": "q1", "reason": "removed"}]
    for person, sent in zip(people, waiting):
        status, reply = sent.result()
        saved = len(ok(person, "GET", f"{survey}/response")["answers"])
        assert (status, saved) in [(204, 1), (429, 0)], (status, reply, saved)
