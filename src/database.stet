// The tables. To change one, add a step at the end, and never edit a step that has run.

import server/db
import server/db_rules
import server/idempotency_sql
import server/owned

pub type Migrations {}

pub Migrations is db.Schema {
  steps = [
    db.app_id("e55d22a1f3922e1d"),
    idempotency_sql.create_table,
    db.step(
      "create_account",
      "create table account (id bigserial primary key, name text not null, token_hash bytea unique)",
    ),
    owned.create_memberships_table,
    db.step(
      "create_survey",
      """
        create table survey (id text primary key, title text not null);
        create table revision (
          survey_id text not null references survey,
          number bigint not null,
          survey jsonb not null,
          created_at timestamptz not null default now(),
          primary key (survey_id, number))
        """,
    ),
    db_rules.on_update("revision_is_final", "revision", "false"),
    db.step(
      "create_response",
      """
        create table question_version (
          survey_id text not null references survey,
          question text not null,
          version bigint not null,
          wording jsonb not null,
          primary key (survey_id, question, version));
        create table response (
          survey_id text not null references survey,
          account_id bigint not null,
          primary key (survey_id, account_id));
        create table answer (
          survey_id text not null,
          account_id bigint not null,
          question text not null,
          version bigint not null,
          revision bigint not null,
          section_title text not null,
          choices text[] not null,
          text text,
          position bigserial,
          primary key (survey_id, account_id, question),
          foreign key (survey_id, account_id) references response,
          foreign key (survey_id, question, version) references question_version,
          foreign key (survey_id, revision) references revision)
        """,
    ),
    db_rules.on_update("wording_is_final", "question_version", "false"),
    db_rules.on_update("answer_is_never_rewritten", "answer", "false"),

    // A response is unfinished until it has a row here.
    db.step(
      "create_submission",
      """
        create table submission (
          survey_id text not null,
          account_id bigint not null,
          number bigint not null,
          revision bigint not null,
          submitted_at timestamptz not null default now(),
          primary key (survey_id, account_id),
          unique (survey_id, number),
          foreign key (survey_id, account_id) references response,
          foreign key (survey_id, revision) references revision)
        """,
    ),
    db_rules.on_update("submission_is_final", "submission", "false"),
    db_rules.on_delete("submission_is_kept", "submission", "false"),
    db_rules.on_insert(
      "no_answer_after_submission",
      "answer",
      """
        not exists (
          select 1 from submission where survey_id = new.survey_id and account_id = new.account_id)
        """,
    ),
    db_rules.on_delete(
      "submitted_answer_is_kept",
      "answer",
      """
        not exists (
          select 1 from submission where survey_id = old.survey_id and account_id = old.account_id)
        """,
    ),
    db.step(
      "create_lost_answer",
      """
        create table lost_answer (
          survey_id text not null,
          account_id bigint not null,
          question text not null,
          reason text not null,
          primary key (survey_id, account_id, question),
          foreign key (survey_id, account_id) references response)
        """,
    ),
    db.step(
      "add_revision_steps",
      "alter table revision add column steps jsonb not null default '[]'",
    ),

    // Answers are read in their version's wording, so that has to be what each revision shows.
    db_rules.on_insert(
      "revision_matches_its_versions",
      "revision",
      """
        not exists (
          select 1 from jsonb_array_elements(new.survey -> 'content' -> 'questions') as asked
          where not exists (
            select 1 from question_version
            where survey_id = new.survey_id and question = asked.value ->> 'id'
              and version = (asked.value ->> 'version')::bigint
              and wording = asked.value -> 'wording'))
        """,
    ),
    db_rules.on_delete("wording_is_kept", "question_version", "false"),

    // These five have autovacuum renew a table's statistics after any change. No statement relies
    // on that any more, since each finds its rows by their keys (access/by_keys.stet).
    db.step(
      "analyze_question_version_promptly",
      """
        alter table question_version
        set (autovacuum_analyze_scale_factor = 0, autovacuum_analyze_threshold = 0)
        """,
    ).ignorable(),
    db.step(
      "analyze_response_promptly",
      """
        alter table response
        set (autovacuum_analyze_scale_factor = 0, autovacuum_analyze_threshold = 0)
        """,
    ).ignorable(),
    db.step(
      "analyze_answer_promptly",
      """
        alter table answer
        set (autovacuum_analyze_scale_factor = 0, autovacuum_analyze_threshold = 0)
        """,
    ).ignorable(),
    db.step(
      "analyze_submission_promptly",
      """
        alter table submission
        set (autovacuum_analyze_scale_factor = 0, autovacuum_analyze_threshold = 0)
        """,
    ).ignorable(),
    db.step(
      "analyze_lost_answer_promptly",
      """
        alter table lost_answer
        set (autovacuum_analyze_scale_factor = 0, autovacuum_analyze_threshold = 0)
        """,
    ).ignorable(),

    // This index holds every row, but can only serve a statement that has a condition on `number`.
    // access/by_keys.stet says why.
    db.step(
      "index_submission_by_number",
      """
        create unique index concurrently if not exists submission_by_number
        on submission (survey_id, number) where number is not null
        """,
    ),
    db.step(
      "drop_submission_number_key",
      "alter table submission drop constraint submission_survey_id_number_key",
    ).ignorable(),

    // This is `revision_matches_its_versions` with `offset 0`, which access/by_keys.stet explains.
    db_rules.on_insert(
      "revision_has_its_versions",
      "revision",
      """
        not exists (
          select 1 from jsonb_array_elements(new.survey -> 'content' -> 'questions') as asked
          where not exists (
            select 1 from question_version
            where survey_id = new.survey_id and question = asked.value ->> 'id'
              and version = (asked.value ->> 'version')::bigint
              and wording = asked.value -> 'wording'
            offset 0))
        """,
    ).ignorable(),
    db_rules.drop("revision_matches_its_versions").ignorable(),
  ]
}
