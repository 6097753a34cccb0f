#!/usr/bin/env python3
"""A survey fills up in a database that already has a much larger one. Postgres plans statements by
its statistics, and if those miss the new survey, it reads all of the survey's rows for each row that
it wants. So each route may only read rows in proportion to its job, both before autovacuum has come
by and after. Unlike a time, that count doesn't depend on the machine."""
import filling
from harness import (add_account, analyze, answer, create_survey, removal, rows_read, send, server, sql,
                     stop_autovacuum, yes_or_no)

QUESTIONS = 10
OLD_PEOPLE, PEOPLE = 12_000, 1_000  # Half of each have submitted.


def half_submitted_survey(count):
    author, survey = create_survey([yes_or_no(number) for number in range(QUESTIONS)])
    for number in range(QUESTIONS):
        answer(author, survey, f"q{number}")

    people = range(1001, 1001 + count)
    filling.add_respondents(survey, people)
    filling.add_responses(survey, people, filling.COPIES)
    filling.add_submissions(survey, people[1::2], numbers=range(1, count // 2 + 1))
    return author, survey


def autovacuum():
    """Analyzes the tables that autovacuum would within a minute, by its own rule."""
    def setting(name):
        return f"""coalesce(
            (select option_value from pg_options_to_table(reloptions) where option_name = '{name}'),
            current_setting('{name}'))::float"""

    due_at = f"""reltuples + {setting("autovacuum_analyze_threshold")}
        + reltuples * {setting("autovacuum_analyze_scale_factor")}"""
    tables = sql(f"select relname, {due_at} from pg_class join pg_stat_user_tables using (relname)")
    for table, most in (line.split("|") for line in tables.splitlines()):
        if int(sql(f"select count(*) from {table}")) > float(most):
            analyze(table)


with server():
    stop_autovacuum()  # The real one would run at a different point each time.
    half_submitted_survey(OLD_PEOPLE)
    analyze()
    unnoticed, noticed = half_submitted_survey(PEOPLE), half_submitted_survey(PEOPLE)
    guest, _ = add_account()

ONE_PERSON = 40 * QUESTIONS
A_PAGE = 20 * ONE_PERSON
EVERYONE = 3 * PEOPLE * QUESTIONS
EVERY_RESULT = 2 * PEOPLE * QUESTIONS

AN_EDIT = {"revision": 1, "edits": [removal("q0")]}
CALLS = [
    ("GET", "", None, ONE_PERSON),
    ("POST", "/edits/preview", AN_EDIT, 10 * PEOPLE),
    ("POST", "/edits", AN_EDIT, EVERYONE),
    ("GET", "/response", None, ONE_PERSON),
    ("PUT", "/response/answers/q1", {"revision": 1, "choices": ["no"]}, ONE_PERSON),
    ("DELETE", "/response/answers/q2", None, ONE_PERSON),
    ("POST", "/response/submit", {"revision": 2}, ONE_PERSON),
    ("GET", "/responses", None, A_PAGE),
    ("GET", "/responses/7", None, ONE_PERSON),
    ("GET", "/summary", None, EVERY_RESULT),
    ("GET", "/export", None, EVERY_RESULT),
    ("GET", "/export?after=100&limit=20", None, A_PAGE),
    ("GET", "/revisions", None, A_PAGE),
    ("GET", "/revisions/1", None, ONE_PERSON),
    ("GET", "/members", None, A_PAGE),
    ("PUT", f"/members/{guest}", {"role": "analyst"}, ONE_PERSON),
    ("DELETE", f"/members/{guest}", None, ONE_PERSON),
]

too_costly = []
for when, (author, survey) in [("before", unnoticed), ("after", noticed)]:
    for method, path, body, most in CALLS:
        if when == "after":
            autovacuum()
        before = rows_read()
        with server(), send(author, method, survey + path, body) as reply:
            sent = reply.read()
            assert reply.status < 300, (method, path, reply.status, sent)
        read = rows_read() - before
        if read > most:
            too_costly.append(f"{when} autovacuum, {method} {path} read {read:,} rows, and may read {most:,}")

assert not too_costly, "\n".join(too_costly)
