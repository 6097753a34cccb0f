// The routes that create surveys and show them.

import json { Json }
import sql { Row }
import server/db { Page, Tx }
import server/http { Created, SignedIn }
import server/owned
import server/row_ids { Id }
import server/verbs { Verbs }
import ./access { Login, Member, Surveys }
import ./core/survey { Flaw, NewSurvey }
import ./refusals
import ./revisions { Revision, RevisionView }

pub fn add_routes(edit router: http.Router<Login>) {
  router.change("POST /surveys", create_survey)
  router.read("GET /surveys", list_surveys)
  router.query("GET /surveys/:survey", show_survey)
}

data TitledSurvey is Json, Row { id: Id<Surveys>, title: Text }

fn create_survey(user: SignedIn<Login>, edit tx: Tx, new: NewSurvey) -> Created<TitledSurvey> {
  survey = new.checked() catch Flaw(flaw) { fail refusals.of_flaw(flaw) }
  revisions.check_size(survey)
  author = access.add_survey(edit tx, user, new.title)
  revisions.publish(edit tx, author, Revision { number: 1, survey })
  Created(TitledSurvey { id: author.survey_id(), title: new.title })
}

fn list_surveys(user: SignedIn<Login>, paging: owned.Wanted<100>) -> Page<TitledSurvey> {
  db.page<TitledSurvey>(access.surveys_of(user), "title, id", paging.page())
}

fn show_survey(member: Member, edit tx: Tx) -> RevisionView {
  revisions.current(edit tx, member).view()
}
