#!/usr/bin/env python3
"""People ask at once for the largest replies that each route has. Each has to get the reply, or be
told to try again."""
from concurrent.futures import ThreadPoolExecutor

import filling
from harness import analyze, answer, checksum, create_survey, edit, ok, server, submit

ESCAPED = "\x01"  # It takes six bytes in JSON.
CHOICES = [str(number) for number in range(50)]


def text_question(number):
    return {"id": f"q{number}", "section": "s", "prompt": "?", "kind": "text"}


def long_texts():
    author, survey = create_survey([text_question(number) for number in range(200)])
    for number in range(200):
        answer(author, survey, f"q{number}", {"text": "x" + ESCAPED * 1999})
    return author, survey, 1


def long_wordings(label_size):
    """Each question is shortened once it's answered, so a response outgrows the largest survey."""
    choices = [{"id": choice, "label": ESCAPED * label_size} for choice in CHOICES]
    wording = {"prompt": ESCAPED * 1000, "kind": "multiple", "choices": choices}
    merge = {"op": "merge_choices", "choices": CHOICES, "into": {"id": "any", "label": "Any"}}
    shortening = [merge, {"op": "reword_question", "prompt": "?"}]

    author, survey = create_survey([text_question(number) for number in range(200)])
    revision = 1
    for first in range(0, 200, 5):
        ids = [f"q{number}" for number in range(first, first + 5)]
        edits = [{"op": "replace_question", "question": each, **wording} for each in ids]
        revision = edit(author, survey, edits, revision)["revision"]
        for each in ids:
            answer(author, survey, each, {"choices": CHOICES}, revision)
        edits = [{**change, "question": each} for each in ids for change in shortening]
        revision = edit(author, survey, edits, revision)["revision"]
    return author, survey, revision


def submit_twenty(author, survey, revision):
    """Submits the author's response, and 19 copies of it."""
    submit(author, survey, revision)
    others = range(1002, 1021)
    filling.add_responses(survey, others, filling.COPIES)
    filling.add_submissions(survey, others, numbers=range(2, 21), revision=revision)
    analyze("question_version", "response", "answer", "submission")


def read_at_once(readers, token, path):
    alone = checksum(token, path)
    assert alone[0] == 200, (path, alone)
    with ThreadPoolExecutor(readers) as pool:
        replies = list(pool.map(lambda _: checksum(token, path), range(readers)))
    assert alone in replies, (path, replies)
    assert all(reply == alone or reply[0] in (429, 503) for reply in replies), (path, replies)


def read_results(readers, author, survey, revision):
    submit_twenty(author, survey, revision)
    read_at_once(readers, author, f"{survey}/responses")
    page = ok(author, "GET", f"{survey}/responses")
    assert [len(item["answers"]) for item in page["items"]] == [200] * 20


with server():
    author, survey, revision = long_texts()
    read_results(12, author, survey, revision)
    read_at_once(12, author, f"{survey}/export")

    # These are more than the server could answer before their time runs out.
    read_results(300, *long_wordings(20))

    # This is the largest response that there can be.
    author, survey, revision = long_wordings(200)
    for route in ["", "/response", "/revisions", "/revisions/2"]:
        read_at_once(12, author, survey + route)
    submit_twenty(author, survey, revision)
    for route in ["/response", "/responses/1", "/responses?limit=3", "/summary", "/export?limit=1"]:
        read_at_once(12, author, survey + route)
