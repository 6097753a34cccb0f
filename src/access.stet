// Who is calling, and which rows they may reach. Every statement takes its tables from here.

import error
import json { Json }
import keys
import sql { Row }
import server/auth
import server/db { Tx }
import server/http { SignedIn, Staff }
import server/owned
import server/row
import server/row_ids { Id }
import server/tables { Admits, OfTenant }
import server/verbs
import ./core/question { ChoiceIds, Slug }

// ## Accounts

const user_rank = 0
pub const admin_rank = 1

data AccountId is Row { id: Int }

// The admin's token is a setting, and has no account. Every other is stored as its hash.
pub fn sign_in(request: http.SignInRequest, admin_token: keys.Key) -> auth.SignIn<Text> {
  proof = auth.verify_key("ADMIN_TOKEN", request.bearer(), admin_token) catch e {
    return auth.key_unavailable(e)
  }

  if proof is not none {
    return auth.by_proof_lookup(proof, _ => :found("admin", admin_rank))
  }

  auth.by_hash(request.bearer(), hash => {
    owner = Accounts.whole().find_by_token<AccountId>("token_hash", hash) else return :unknown
    :found("{owner.id}", user_rank)
  })
}

fn account_of(user: SignedIn<Text>) -> Int {
  user.id.to_int() else fail error.forbidden("the admin has no account")
}

pub type Accounts {}

Accounts is tables.OfMember {
  name = "account"
  member_column = "id"
}

pub fn accounts(admin: Staff<Text>) -> sql.Writable<Accounts, sql.Everyone> {
  Accounts.whole().for_staff(admin)
}

pub fn account_exists(edit tx: Tx, id: Int) -> Bool {
  tx.find<AccountId>(Accounts.whole().any_owner_read<AccountId>("true"), id) is not none
}

// ## A survey's tables
// Each survey is a tenant, with members of its own.

pub type Role = respondent | analyst | author
pub Role is Json
pub Role is Row

pub data Seat is Row { role: Role }
type Seats = tables.Seats<Seat>

pub type Surveys {}

Surveys is tables.OfTenant {
  name = "survey"
  tenant_column = "id"
}

pub Surveys is row_ids.Table {
  fn column() -> row_ids.Column { Surveys.whole().ids_in("id") }
}

pub type Revisions {}

Revisions is tables.OfTenant {
  name = "revision"
  tenant_column = "survey_id"
}

pub type Versions {}

Versions is tables.OfTenant {
  name = "question_version"
  tenant_column = "survey_id"
}

pub type Responses {}

Responses is tables.OfTenant {
  name = "response"
  tenant_column = "survey_id"
}

pub type AnswerRows {}

AnswerRows is tables.OfTenant {
  name = "answer"
  tenant_column = "survey_id"
  mentions = ["account_id"]  // Each function below narrows these rows as it does their responses.
}

pub type Submissions {}

Submissions is tables.OfTenant {
  name = "submission"
  tenant_column = "survey_id"
  mentions = ["account_id"]
}

pub type Notices {}

Notices is tables.OfTenant {
  name = "lost_answer"
  tenant_column = "survey_id"
  mentions = ["account_id"]
}

pub fn surveys_of(user: SignedIn<Text>) -> sql.Rows<Surveys> {
  Surveys.readable_in(Seats.tenants_of(user.owner()))
}

// Adds a survey whose only member is its author.
pub fn add_survey(edit tx: Tx, user: SignedIn<Text>, title: Str) -> Author {
  account = account_of(user)
  survey = owned.create_tenant(edit tx, user.owner(), Role.author.name)
  tx.execute("insert into {Surveys.writable(survey)} (title) values ({title})")
  Author { member: Member { survey, role: :author, account } }
}

// ## Members
// Anyone else gets 404. In a change, admitting a member locks their survey until the commit, so no
// answer is saved or submitted while an edit is being made.

pub check Member { survey: owned.Tenant, role: Role, pub readonly account: Int }

pub data InSurvey { survey: Text }

fn admit_member(user: SignedIn<Text>, path: InSurvey, edit tx: Tx) -> Member {
  (survey, seat) = Seats.admit_in(edit tx, user.owner(), path.survey)
  Member { survey, role: seat.role, account: account_of(user) }
}

pub Member is verbs.Caller<Text> {
  checks = ["member"]
  fn admit(take by: SignedIn<Text>, given: InSurvey, edit tx: Tx) -> Member {
    admit_member(by, given, edit tx)
  }
}

pub fn Member.revisions(self) -> sql.Rows<Revisions> { Revisions.readable(@survey) }
pub fn Member.versions(self) -> sql.Rows<Versions> { Versions.readable(@survey) }

pub fn Member.own_response(self) -> sql.Writable<Responses> {
  Responses.writable(@survey).restrict_to("account_id = {@account}")
}

pub fn Member.own_answers(self) -> sql.Writable<AnswerRows> {
  AnswerRows.writable(@survey).restrict_to("account_id = {@account}")
}

pub fn Member.own_notices(self) -> sql.Writable<Notices> {
  Notices.writable(@survey).restrict_to("account_id = {@account}")
}

pub fn Member.own_submission(self) -> sql.Writable<Submissions> {
  Submissions.writable(@survey).restrict_to("account_id = {@account}")
}

// Under the survey's lock, numbers are committed in order, so an analyst who pages misses none.
pub fn Member.next_submission_number(self, edit tx: Tx) -> Int {
  row.required(
    tx.one<Int>("select coalesce(max(number), 0) + 1 from {Submissions.readable(@survey)}")
  )
}

// ## Analysts
// An author counts as one.

pub check Analyst { pub readonly member: Member }

pub Analyst is verbs.Caller<Text> {
  checks = ["member", "analyst"]
  fn admit(take by: SignedIn<Text>, given: InSurvey, edit tx: Tx) -> Analyst {
    member = admit_member(by, given, edit tx)
    if member.role is not (:analyst | :author) { fail error.forbidden() }
    Analyst { member }
  }
}

pub fn Analyst.submissions(self) -> sql.Rows<Submissions> { Submissions.readable(@member.survey) }

// Both tables are narrowed to the accounts, since Postgres may start from either.
pub fn Analyst.submitted_answers(self, accounts: [Int]) -> sql.Rows<AnswerRows> {
  submissions = @submissions().where("account_id = any({accounts})")
  AnswerRows.readable(@member.survey)
    .where("account_id = any({accounts})")
    .where("account_id in (select submission.account_id from {submissions})")
}

pub data SubmittedAnswer is Row {
  number: Int,
  question: Slug,
  version: Int,
  choices: ChoiceIds,
  text: Text?,
}

// The answers in the submitted responses from number `first` to `last`. The range and `offset 0`
// make Postgres go by the tables' keys, even if its statistics miss the survey.
pub fn Analyst.answers_in(self, first: Int, last: Int) -> sql.Rows<SubmittedAnswer> {
  """
    select number, question, version, choices, text from {@submissions()}, lateral (
      select * from {AnswerRows.readable(@member.survey)}
      where answer.account_id = submission.account_id offset 0) as given
    where number between {first} and {last}
    """
}

// ## Authors

pub check Author { pub readonly member: Member }

pub Author is verbs.Caller<Text> {
  checks = ["member", "analyst", "author"]
  fn admit(take by: SignedIn<Text>, given: InSurvey, edit tx: Tx) -> Author {
    member = admit_member(by, given, edit tx)
    if member.role != :author { fail error.forbidden() }
    Author { member }
  }
}

pub fn Author.seats(self) -> sql.Writable<Seats> { Seats.writable(@member.survey) }
pub fn Author.survey_id(self) -> Id<Surveys> { Id<Surveys>(@member.survey.id) }
pub fn Author.revisions(self) -> sql.Writable<Revisions> { Revisions.writable(@member.survey) }
pub fn Author.versions(self) -> sql.Writable<Versions> { Versions.writable(@member.survey) }

// An edit has to reach other people's unfinished responses, but its author mustn't see them. So
// package.stet lets only src/unfinished call these three.
pub fn Author.unfinished_responses(self) -> sql.Rows<Responses> {
  submissions = Submissions.readable(@member.survey)
  Responses.readable(@member.survey).where(
    "not exists (select 1 from {submissions} where submission.account_id = response.account_id)"
  )
}

pub fn Author.unfinished_answers(self) -> sql.Writable<AnswerRows> {
  submissions = Submissions.readable(@member.survey)
  AnswerRows.writable(@member.survey).where(
    "not exists (select 1 from {submissions} where submission.account_id = answer.account_id)"
  )
}

pub fn Author.notices(self) -> sql.Writable<Notices> { Notices.writable(@member.survey) }
