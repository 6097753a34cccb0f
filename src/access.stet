// Who may reach which rows. Every statement takes its tables from here.

part access/by_keys, access/sign_in, access/tables

import error
import json { Json }
import keys
import sql { Row }
import server/auth
import server/db { Tx }
import server/http { SignedIn, Staff }
import server/owned
import server/row_ids { Id }
import server/tables { Admits, OfTenant }
import server/verbs
import ./core/question { ChoiceIds, Slug }

// ## Accounts

pub fn accounts(admin: Staff<Login>) -> sql.Writable<Accounts, sql.Everyone> {
  Accounts.whole().for_staff(admin)
}

pub fn account_exists(edit tx: Tx, id: Int) -> Bool {
  tx.find<AccountId>(Accounts.whole().any_owner_read<AccountId>("true"), id) is not none
}

// ## Surveys
// Each is a tenant, with members of its own.

pub type Role = respondent | analyst | author
pub Role is Json
pub Role is Row

pub data Seat is Row { role: Role }
type Seats = tables.Seats<Seat>

pub fn surveys_of(user: SignedIn<Login>) -> sql.Rows<Surveys> {
  Surveys.readable_in(Seats.tenants_of(user.owner()))
}

// Adds a survey whose only member is its author.
pub fn add_survey(edit tx: Tx, user: SignedIn<Login>, title: Str) -> Author {
  account = account_of(user)
  go_by_keys(edit tx)
  survey = owned.create_tenant(edit tx, user.owner(), Role.author.name)
  tx.execute("insert into {Surveys.writable(survey)} (title) values ({title})")
  Author { member: Member { survey, role: :author, account, login: user.id } }
}

// ## Members
// Anyone else gets 404. In a change, admitting a member locks their survey until the commit, so no
// answer is saved or submitted while an edit is being made.

pub check Member { survey: owned.Tenant, role: Role, pub readonly account: Int, login: Login }

pub data InSurvey { survey: Text }

fn admit_member(user: SignedIn<Login>, path: InSurvey, edit tx: Tx) -> Member {
  begin(edit tx, avoids_sorts: false, same => {
    (survey, seat) = Seats.admit_in(edit same, user.owner(), path.survey)
    Member { survey, role: seat.role, account: account_of(user), login: user.id }
  })
}

// Each of a member's transactions begins here. Finding them may mean waiting for the survey's lock,
// so their token is checked after that.
fn begin(
  edit tx: Tx,
  avoids_sorts: Bool,
  find_member: fn(edit Tx) -> Member fails error.Error,
) -> Member {
  go_by_keys(edit tx, avoids_sorts)
  member = find_member(edit tx)
  member.check_token(edit tx)
  member
}

pub Member is verbs.Caller<Login> {
  checks = ["member"]
  fn admit(take by: SignedIn<Login>, given: InSurvey, edit tx: Tx) -> Member {
    admit_member(by, given, edit tx)
  }
}

pub fn Member.revisions(self) -> sql.Rows<Revisions> { Revisions.readable(@survey) }
pub fn Member.versions(self) -> sql.Rows<Versions> { Versions.readable(@survey) }

pub fn Member.own_response(self) -> sql.Writable<Responses> {
  Responses.writable(@survey).restrict_to("account_id = {@account}")
}

pub fn Member.own_answers(self) -> sql.Writable<AnswerRows> {
  AnswerRows.writable(@survey).restrict_to("account_id = {@account}")
}

pub fn Member.own_stored_answers(self) -> sql.Rows<StoredAnswer> {
  "select * from {@own_answers()}"
}

pub fn Member.own_notices(self) -> sql.Writable<Notices> {
  Notices.writable(@survey).restrict_to("account_id = {@account}")
}

pub fn Member.own_submission(self) -> sql.Writable<Submissions> {
  Submissions.writable(@survey).restrict_to("account_id = {@account}")
}

// Under the survey's lock, numbers are committed in order, so an analyst who pages misses none.
pub fn Member.next_submission_number(self, edit tx: Tx) -> Int { @last_number(edit tx) + 1 }

// ## Analysts
// An author counts as one.

pub check Analyst { pub readonly member: Member }

pub Analyst is verbs.Caller<Login> {
  checks = ["member", "analyst"]
  fn admit(take by: SignedIn<Login>, given: InSurvey, edit tx: Tx) -> Analyst {
    member = admit_member(by, given, edit tx)
    if member.role is not (:analyst | :author) { fail error.forbidden() }
    Analyst { member }
  }
}

// Reads in a further transaction, after the one that admitted them.
pub fn Analyst.snapshot<R: Owned>(self, step: fn(edit Tx) -> R fails error.Error) -> R {
  db.snapshot(tx => {
    _ = begin(edit tx, avoids_sorts: true, _ => @member)
    step(edit tx)
  })
}

pub fn Analyst.submissions(self) -> sql.Rows<Submission> { @member.submissions_by_number() }

pub fn Analyst.last_submission_number(self, edit tx: Tx) -> Int { @member.last_number(edit tx) }

// The next `count` submitted responses after number `after`, up to number `last`.
pub fn Analyst.submitted_batch(self, after: Int, last: Int, count: Int) -> sql.Rows<BatchRow> {
  @member.batch_by_number(after, last, count)
}

pub fn Analyst.submitted_answers(self, accounts: [Int]) -> sql.Rows<StoredAnswer> {
  @member.answers_of(accounts, is_submitted: true)
}

// ## Authors

pub check Author { pub readonly member: Member }

pub Author is verbs.Caller<Login> {
  checks = ["member", "analyst", "author"]
  fn admit(take by: SignedIn<Login>, given: InSurvey, edit tx: Tx) -> Author {
    member = admit_member(by, given, edit tx)
    if member.role != :author { fail error.forbidden() }
    Author { member }
  }
}

pub fn Author.seats(self) -> sql.Writable<Seats> { Seats.writable(@member.survey) }
pub fn Author.survey_id(self) -> Id<Surveys> { Id<Surveys>(@member.survey.id) }
pub fn Author.revisions(self) -> sql.Writable<Revisions> { Revisions.writable(@member.survey) }
pub fn Author.versions(self) -> sql.Writable<Versions> { Versions.writable(@member.survey) }

pub data Respondent is Row { account_id: Int }

// An edit has to reach other people's unfinished responses, but its author mustn't see them. So
// package.stet lets only src/unfinished call these four.
pub fn Author.unfinished_responses(self) -> sql.Rows<Respondent> {
  """
    select account_id from {Responses.readable(@member.survey)}
    except select account_id from {Submissions.readable(@member.survey)}
    """
}

pub fn Author.unfinished_answers(self, accounts: [Int]) -> sql.Rows<StoredAnswer> {
  @member.answers_of(accounts, is_submitted: false)
}

// The database refuses to delete these if they've been submitted.
pub fn Author.deletable_answers(self, account: Int, questions: [Text]) -> sql.Writable<AnswerRows> {
  AnswerRows.writable(@member.survey).where("account_id = {account} and {is_to_any_of(questions)}")
}

pub fn Author.notices(self) -> sql.Writable<Notices> { Notices.writable(@member.survey) }
