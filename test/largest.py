#!/usr/bin/env python3
"""Sends surveys and responses that are near every limit through the routes. The argument is how
many responses to fill in. 20 makes the largest page of results, and takes a few minutes."""
import sys

from harness import answer, call, create_survey, edit, invite, ok, removal, send, server, submit, timed

RESPONSES = int(sys.argv[1]) if len(sys.argv) > 1 else 1
CHOICES = [str(number) for number in range(50)]


def wordy(number):
    return {"id": f"q{number}", "section": "s", "prompt": "é" * 1000, "kind": "text"}


def tangled(number):
    sources = range(number - 10, number) if number >= 140 else []
    return {
        "id": f"q{number}", "section": "s", "prompt": "?", "kind": "multiple",
        "choices": [{"id": choice, "label": "x"} for choice in CHOICES],
        "show_if": [{"question": f"q{source}", "any_of": CHOICES} for source in sources],
    }


def barred(number):
    """Its conditions name half of the choices, so each is compared with all of the other half."""
    question = tangled(number)
    conditions = [{"question": each["question"], "none_of": CHOICES[25:]} for each in question["show_if"]]
    return {**question, "show_if": conditions}


def exercise(question, given, lines_each):
    print(question.__name__)
    author, survey = create_survey([question(number) for number in range(200)])
    people = [invite(author, survey) for _ in range(RESPONSES)]
    with timed(f"{200 * RESPONSES} answers"):
        for person in people:
            for number in range(200):
                answer(person, survey, f"q{number}", given)

    def reword(prompt):
        return [{"op": "reword_question", "question": f"q{n}", "prompt": prompt} for n in range(99)]

    one_more = {"op": "add_question", "question": wordy(200)}
    assert edit(author, survey, [one_more], via=call)[1]["verdicts"][0]["code"] == "too_large"
    assert edit(author, survey, reword("🙂" * 1000), via=call)[1]["code"] == "too_large"
    for route in ["edits/preview", "edits"]:
        with timed(f"100 {route}"):
            status, report = edit(author, survey, reword("!") + [removal("q199")], via=call, route=route)
        assert status == 200 and report["impact"] == {"unfinished": RESPONSES, "at_risk": ["q199"]}, report

    for person in people:
        assert len(ok(person, "GET", f"{survey}/response")["answers"]) == 199
        submit(person, survey, revision=2)
    with timed("a page of results"):
        page = ok(author, "GET", f"{survey}/responses")
    assert [len(item["answers"]) for item in page["items"]] == [199] * RESPONSES
    with timed("the summary"):
        entries = ok(author, "GET", f"{survey}/summary")["questions"]
    assert [entry["answered"] for entry in entries] == [RESPONSES] * 199
    with timed("the export"), send(author, "GET", f"{survey}/export") as export:
        assert export.read().count(b"\r\n") == 1 + RESPONSES * 199 * lines_each
    assert len(ok(author, "GET", f"{survey}/revisions")["items"][1]["steps"]) == 100
    assert len(ok(author, "GET", f"{survey}/revisions/1")["questions"]) == 200


with server():
    exercise(wordy, {"text": "\x01" * 2000}, 1)  # Each of these takes six bytes in JSON.
    exercise(tangled, {"choices": CHOICES}, len(CHOICES))
    exercise(barred, {"choices": CHOICES[:25]}, 25)
