#!/usr/bin/env python3
"""While one survey's edit is held up, its respondents are told to try again, and other surveys go
on working. psql holds the edit up, by locking an answer that it has to delete."""
import subprocess
import time
from concurrent.futures import FIRST_COMPLETED, ThreadPoolExecutor, wait

from harness import PSQL, answer, call, create_survey, edit, invite, ok, removal, server, sql, yes_or_no

with server(), ThreadPoolExecutor(41) as pool:
    author, survey = create_survey([yes_or_no(0), yes_or_no(1)])
    neighbor, other_survey = create_survey([yes_or_no(0)])
    people = [invite(author, survey) for _ in range(40)]
    answer(author, survey, "q1")

    with subprocess.Popen(PSQL, stdin=subprocess.PIPE, stdout=subprocess.PIPE, text=True) as psql:
        print("begin; select pg_backend_pid() from answer for update;", file=psql.stdin, flush=True)
        holder = int(psql.stdout.readline())
        editing = pool.submit(edit, author, survey, [removal("q1")])
        blocked = f"select 1 from pg_stat_activity where {holder} = any(pg_blocking_pids(pid))"
        while not sql(blocked):
            assert not editing.done()
            time.sleep(0.05)

        waiting = [pool.submit(answer, person, survey, "q0", via=call) for person in people]
        time.sleep(1)
        answer(neighbor, other_survey, "q0")
        status, reply = wait(waiting, return_when=FIRST_COMPLETED).done.pop().result()
        assert (status, reply["code"]) == (429, "busy"), reply

    assert editing.result()["impact"] == {"unfinished": 1, "at_risk": ["q1"]}
    assert ok(author, "GET", f"{survey}/response")["lost"] == [{"question": "q1", "reason": "removed"}]
    for person, sent in zip(people, waiting):
        status, reply = sent.result()
        saved = len(ok(person, "GET", f"{survey}/response")["answers"])
        assert (status, saved) in [(204, 1), (429, 0)], (status, reply, saved)
