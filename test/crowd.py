#!/usr/bin/env python3
"""People answer through two copies of the server while the author keeps editing. Each submitted
answer has to have the wording that its respondent was shown, and only a replaced one may be lost."""
import functools
import itertools
import time
from concurrent.futures import ThreadPoolExecutor

from harness import PORT, answer, call, create_survey, edit, invite, ok, server, submit, yes_or_no


def respond(token, port):
    seen, own_copy = {}, functools.partial(call, port=port)
    while True:
        view = ok(token, "GET", f"{survey}/response", port=port)
        asked = next((each for each in view["questions"] if "selected" not in each), None)
        if asked is None:
            status, reply = submit(token, survey, view["revision"], via=own_copy)
            if status == 200:
                return reply["number"], seen
            assert reply["code"] == "survey_changed", reply
            continue

        if asked["id"] in seen:
            assert asked["id"] == "q0" and view["lost"] == [{"question": "q0", "reason": "replaced"}]
        status, reply = answer(token, survey, asked["id"], revision=view["revision"], via=own_copy)
        if status == 204:
            seen[asked["id"]] = (asked["section_title"], asked["wording"])
        else:
            assert reply["code"] == "question_changed", reply


def edits_after(revision):
    words = f"Words {revision}"
    edits = [
        {"op": "reword_question", "question": f"q{revision % 8}", "prompt": words},
        {"op": "rename_section", "section": "s", "title": words},
        {"op": "move_question", "question": f"q{revision % 5}"},
    ]
    if revision % 4 == 0:
        new = {"prompt": words, "kind": "single", "choices": yes_or_no(0)["choices"]}
        edits.append({"op": "replace_question", "question": "q0", **new})
    return edits


with server(), server(PORT + 1), ThreadPoolExecutor(8) as pool:
    author, survey = create_survey([yes_or_no(number) for number in range(8)])
    tokens = [invite(author, survey) for _ in range(40)]
    people = [pool.submit(respond, token, PORT + at % 2) for at, token in enumerate(tokens)]
    for revision in itertools.takewhile(lambda _: not people[-1].done(), range(1, 200)):
        edit(author, survey, edits_after(revision), revision)
        time.sleep(0.05)

    shown = dict(person.result() for person in people)
    assert sorted(shown) == list(range(1, 41))
    for number, seen in shown.items():
        answers = ok(author, "GET", f"{survey}/responses/{number}")["answers"]
        assert {each["question"]: (each["section_title"], each["wording"]) for each in answers} == seen
    print(f"40 responses kept their wording through {revision} edits")
