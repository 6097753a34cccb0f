#!/usr/bin/env python3
"""The summary and the export go through every response, so any work that they add for one is paid many
times over. A response should cost one search, for its answers, and each of its rows should be read once. A
batch may make a few more searches, but no new plan. This counts all three, after each order of the
events that affect Postgres's plans. Unlike a time, a count doesn't depend on the machine."""
import itertools
import os

import filling
from harness import (add_account, analyze, create_survey, empty_database, ok, rows_read, searches_made,
                     send, server, sql, stop_autovacuum, yes_or_no)

BATCH_SIZE = 20
PER_STEP = 12  # Reading a batch or a wording also checks the caller's token and membership.
WARM_UPS = 8  # Postgres may settle on a statement's plan once it has run it five times.
MOST_PLANS = WARM_UPS + 2  # That's one for each request.

os.environ["SQL_POOL"] = "1"  # The results get the connection that made the earlier plans.


def most_plans_of_a_statement():
    """Only the server's own connection can see them, so a trigger has it look as it adds an account."""
    sql("""
        create table plans (made bigint);
        create function note_plans() returns trigger language plpgsql as $$ begin
          insert into plans select custom_plans from pg_prepared_statements where statement like '%submission%';
          return null;
        end $$;
        create trigger note_plans after insert on account execute function note_plans()""")
    add_account()
    return int(sql("select max(made) from plans"))


class Story:
    def __init__(self, accounts, questions):
        """The accounts submit in that order."""
        self.accounts, self.people, self.questions, self.submitted = accounts, len(accounts), questions, 0
        self.author, self.survey = create_survey([yes_or_no(number) for number in range(questions)])

    def add_others(self, surveys, people):
        filling.add_results(filling.add_other_surveys(self.survey, surveys, 1), range(people), 1)

    def tiny_surveys(self):
        self.add_others(300, 1)

    def a_larger_survey(self):
        self.add_others(1, 2 * self.people)

    def statistics(self):
        analyze()

    def early_reads(self):
        for _ in range(WARM_UPS):
            with send(self.author, "GET", f"{self.survey}/export") as reply:
                assert reply.read().count(b"\n") == 1

    def submit_up_to(self, last):
        accounts = self.accounts[self.submitted:last]
        filling.add_results(self.survey, accounts, self.questions, first_number=self.submitted + 1)
        self.submitted = last

    def the_first_response(self):
        self.submit_up_to(1)

    def the_rush(self):
        self.submit_up_to(self.people)

    def read_results(self):
        summary = ok(self.author, "GET", f"{self.survey}/summary")
        assert summary["responses"] == self.people
        picked = [[each["picked"] for each in entry["choices"]] for entry in summary["questions"]]
        assert picked == [[self.people * 3 // 4, self.people // 4]] * self.questions

        with send(self.author, "GET", f"{self.survey}/export") as reply:
            numbers = [int(line.split(b",")[0]) for line in reply.read().splitlines()[1:]]
        assert numbers == sorted([*range(1, self.people + 1)] * self.questions)


def stories():
    for others in ["tiny_surveys", "a_larger_survey"]:
        for maybe in [[], ["statistics"]]:
            for events in itertools.permutations([others, "the_rush", *maybe]):
                if events[-1] != others:  # They'd come too late to affect a plan.
                    at = events.index("the_rush")
                    yield range(1000)[::-1], 3, [*events[:at], "early_reads", *events[at:]]

    yield range(1000)[::-1], 50, ["the_rush"]

    # Accounts that come in order keep the primary key small, so that it looks the cheaper index.
    yield range(2000), 1, ["the_first_response", "statistics", "the_rush"]

    # It takes this many for a plan that's made for one batch to look cheaper than the kept one.
    yield range(50_000), 3, ["the_rush", "statistics"]


def excesses(accounts, questions, events):
    people = len(accounts)
    empty_database()
    with server():
        stop_autovacuum()
        story = Story(accounts, questions)
        for event in events:
            getattr(story, event)()

        # What the server hasn't yet reported of the events is counted against the results.
        searches, rows = searches_made(after="psql"), rows_read(after="psql")
        story.read_results()
        plans = most_plans_of_a_statement()

    searches, rows = searches_made() - searches, rows_read() - rows
    assert rows > 2 * people * questions, "the rows weren't counted"

    # Each of the two routes has this much.
    for_steps = PER_STEP * (people // BATCH_SIZE + questions)
    most_searches, most_rows = people + for_steps, people * (1 + questions) + for_steps

    return [
        f"{count:,} {what}, of at most {most:,}, for {people:,} responses after {', '.join(events)}"
        for what, count, most in [
            ("searches", searches, 2 * most_searches), ("rows", rows, 2 * most_rows), ("plans", plans, MOST_PLANS)]
        if count > most]


too_costly = [excess for story in stories() for excess in excesses(*story)]
assert not too_costly, "\n".join(too_costly)
