"""Fills surveys by SQL, for scripts that need more responses than the routes could take in time.

`surveys` is one survey's path, or a `like` pattern for the ids of several. `people` is a range of
account numbers, which a response can have even if there are no such accounts."""
from harness import sql

COLUMNS = "question, version, revision, section_title, choices, text"

# The answers that the survey already has, which should all be one person's.
COPIES = f"select position, {COLUMNS} from answer where survey_id = survey.id"


def picks(questions, choice="'yes'"):
    """Answers to the first few `yes_or_no` questions. `choice` is SQL, in which `n` is the account."""
    return f"select q, 'q' || q, 1, 1, 'S', array[{choice}], null from generate_series(0, {questions - 1}) q"


def id_of(survey):
    return survey.removeprefix("/surveys/")


def series(numbers):
    return f"generate_series({numbers[0]}, {numbers[-1]}, {numbers.step})"


def chosen(surveys):
    return f"(select id from survey where id like '{id_of(surveys)}') survey"


def add_other_surveys(survey, count, questions):
    """They have the survey's first few `yes_or_no` questions. Returns a pattern for their ids."""
    copies = f"generate_series(1, {count}) n"
    sql(f"""
        insert into survey select 'other ' || n, 'Other' from {copies};
        insert into question_version select 'other ' || n, question, version, wording
        from {copies}, question_version where survey_id = '{id_of(survey)}' and question = any(
          select 'q' || generate_series(0, {questions - 1}));
        insert into revision select 'other ' || n, 1, '{{}}' from {copies}""")
    return "other %"


def add_accounts(people):
    sql(f"insert into account (id, name) select {series(people)}, 'someone' on conflict do nothing")


def add_respondents(surveys, people):
    sql(f"""
        insert into st_seat (tenant, who, role)
        select id, n, 'respondent' from {chosen(surveys)}, {series(people)} n""")


def add_responses(surveys, people, answers):
    """`answers` is `COPIES` or `picks(…)`. The responses are left unfinished."""
    everyone = f"{chosen(surveys)}, {series(people)} n"
    sql(f"""
        insert into response (survey_id, account_id) select id, n from {everyone};
        insert into answer (survey_id, account_id, {COLUMNS})
        select id, n, {COLUMNS} from {everyone}, lateral ({answers}) given (place, {COLUMNS})
        order by id, n, place""")


def add_submissions(surveys, people, numbers, revision=1):
    """`numbers` is a range with one for each person."""
    assert len(numbers) == len(people)
    sql(f"""
        insert into submission (survey_id, account_id, number, revision)
        select id, n, number, {revision}
        from {chosen(surveys)}, rows from ({series(people)}, {series(numbers)}) pair (n, number)""")


def add_results(surveys, people, questions, first_number=1):
    """They answer the first few `yes_or_no` questions, and submit in that order. Every fourth account
    says no to everything."""
    add_responses(surveys, people, picks(questions, "case when n % 4 = 0 then 'no' else 'yes' end"))
    add_submissions(surveys, people, numbers=range(first_number, first_number + len(people)))
