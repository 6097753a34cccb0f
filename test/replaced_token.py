#!/usr/bin/env python3
"""Two analysts are downloading an export of 74 MB when the admin replaces the first one's token."""
import http.client

from harness import add_member, answer, create_survey, invite, new_token, send, server, submit

CHOICES = [f"c{number}" for number in range(50)]


def wide_question(number):
    choices = [{"id": choice, "label": "l" * 200} for choice in CHOICES]
    return {"id": f"q{number}", "section": "s", "prompt": "p" * 1000, "kind": "multiple", "choices": choices}


with server():
    author, survey = create_survey([wide_question(number) for number in range(20)])
    for _ in range(60):
        person = invite(author, survey)
        for number in range(20):
            answer(person, survey, f"q{number}", {"choices": CHOICES})
        submit(person, survey)

    account, leaked = add_member(author, survey, "analyst")
    _, other = add_member(author, survey, "analyst")
    with send(leaked, "GET", f"{survey}/export") as first, send(other, "GET", f"{survey}/export") as second:
        start = second.read(1 << 20)
        assert first.read(1 << 20) == start
        renewed = new_token(account)
        try:
            raise AssertionError(f"the old token read {len(first.read()):,} more bytes, to the end")
        except (http.client.IncompleteRead, ConnectionError):
            pass
        whole = start + second.read()

    assert whole.count(b"\n") == 1 + 60 * 20 * 50
    with send(renewed, "GET", f"{survey}/export") as again:
        assert again.read() == whole
