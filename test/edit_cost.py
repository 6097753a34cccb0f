#!/usr/bin/env python3
"""An edit holds its survey's lock, so what it reads may depend on that survey alone. Postgres plans
by statistics that cover all surveys and may be old, and each connection keeps the plans that it has
made. So this leads up to one edit in every order of the events that affect those, and counts the rows
that it reads. Unlike a time, that count doesn't depend on the machine."""
import itertools
import os

import filling
from harness import (analyze, answer, create_survey, edit, empty_database, invite, removal, rows_read,
                     server, sql, stop_autovacuum, submit, yes_or_no)

QUESTIONS, PEOPLE = 10, 400  # Half of them have submitted.
MOST_ROWS = 3 * PEOPLE * QUESTIONS
WARM_UPS = 8  # Postgres may settle on a statement's plan once it has run it five times.

os.environ["SQL_POOL"] = "1"  # The edit gets the connection that made the earlier plans.


def fill(surveys, count, questions):
    """The first person submits, and every second."""
    people = range(1001, 1001 + count)
    filling.add_accounts(people)
    filling.add_respondents(surveys, people)
    filling.add_responses(surveys, people, filling.picks(questions))
    filling.add_submissions(surveys, people[::2], numbers=people[::2])


class Story:
    def __init__(self):
        self.author, self.survey = create_survey([yes_or_no(n) for n in range(QUESTIONS + WARM_UPS)])
        self.id, self.revision = filling.id_of(self.survey), 1
        early = invite(self.author, self.survey)
        answer(early, self.survey, "q0")
        submit(early, self.survey)
        answer(self.author, self.survey, "q0")

    def remove(self, question):
        report = edit(self.author, self.survey, [removal(question)], self.revision)
        self.revision += 1
        return report["impact"]

    def add_others(self, surveys, people, questions):
        fill(filling.add_other_surveys(self.survey, surveys, questions), people, questions)

    def tiny_surveys(self):
        self.add_others(500, 1, 1)

    def a_larger_survey(self):
        self.add_others(1, 2000, 3)

    def statistics(self):
        analyze()

    def early_edits(self):
        for number in range(QUESTIONS, QUESTIONS + WARM_UPS):
            answer(self.author, self.survey, f"q{number}")
            answer(self.author, self.survey, "q0")
            self.remove(f"q{number}")

        # As if a question that's gone had been reworded many times.
        sql(f"insert into question_version select '{self.id}', 'gone', generate_series(1, 10000), '{{}}'")

    def the_rush(self):
        fill(self.survey, PEOPLE, QUESTIONS)


def orders():
    for others in ["tiny_surveys", "a_larger_survey"]:
        for maybe in [[], ["statistics"]]:
            for events in itertools.permutations([others, "early_edits", "the_rush", *maybe]):
                if events.index("early_edits") < events.index("the_rush"):
                    yield events


def rows_read_after(events):
    empty_database()
    with server():
        stop_autovacuum()
        story = Story()
        for event in events:
            getattr(story, event)()

        # What the server hasn't yet reported of the events is counted against the edit.
        before = rows_read(after="psql")
        assert story.remove("q1") == {"unfinished": PEOPLE // 2 + 1, "at_risk": ["q1"]}

    read = rows_read() - before
    assert sql("select count(*) from lost_answer where question = 'q1'") == str(PEOPLE // 2)
    assert read > PEOPLE // 2 * QUESTIONS, "the edit's rows weren't counted"
    return read


costs = {events: rows_read_after(events) for events in orders()}
for events, read in costs.items():
    print(f"{read:>11,} rows after {', '.join(events)}")
too_costly = sum(read > MOST_ROWS for read in costs.values())
assert not too_costly, f"{too_costly} of {len(costs)} edits read over {MOST_ROWS:,} rows"
