// The tables, and whose their rows are. Each survey is a tenant.
part of access

pub type Accounts {}

Accounts is tables.OfMember {
  name = "account"
  member_column = "id"
}

pub type Surveys {}

Surveys is tables.OfTenant {
  name = "survey"
  tenant_column = "id"
}

pub Surveys is row_ids.Table {
  fn column() -> row_ids.Column { Surveys.whole().ids_in("id") }
}

pub type Revisions {}

Revisions is tables.OfTenant {
  name = "revision"
  tenant_column = "survey_id"
}

pub type Versions {}

Versions is tables.OfTenant {
  name = "question_version"
  tenant_column = "survey_id"
}

pub type Responses {}

Responses is tables.OfTenant {
  name = "response"
  tenant_column = "survey_id"
}

pub type AnswerRows {}

AnswerRows is tables.OfTenant {
  name = "answer"
  tenant_column = "survey_id"
  mentions = ["account_id"]  // access.stet narrows these rows as it does their responses.
}

pub type Submissions {}

Submissions is tables.OfTenant {
  name = "submission"
  tenant_column = "survey_id"
  mentions = ["account_id"]
}

pub type Notices {}

Notices is tables.OfTenant {
  name = "lost_answer"
  tenant_column = "survey_id"
  mentions = ["account_id"]
}

pub data Submission is Row { account_id: Int, number: Int, revision: Int, submitted_at: Moment }

pub data StoredAnswer is Row {
  account_id: Int,
  question: Slug,
  version: Int,
  revision: Int,
  section_title: Text,
  choices: ChoiceIds,
  text: Text?,
  position: Int,
}

// A submitted response has one of these for each answer. If it has no answers, it has one with just
// its number and revision.
pub data BatchRow is Row {
  number: Int,
  revision: Int,
  question: Slug?,
  version: Int?,
  choices: ChoiceIds?,
  text: Text?,
}
