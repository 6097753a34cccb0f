// What the server's tests use to call its routes and to read their replies.

import json
import server/scenarios { Reply, TestClient, as_user }
import ./core/samples { staff_survey }
import ./core/tallies { Entry }

// ## Accounts

pub const admin_token: Str = "the admin's token for tests"

fn with_token(name: Str, token: Str) -> TestClient {
  as_user(name).with_header("authorization", "Bearer {token}")
}

pub fn admin() -> TestClient { with_token("admin", admin_token) }

pub data Person { id: Int, client: TestClient }

pub fn add_person(name: Str) -> Person {
  id = admin().post("/accounts", json.object().text("name", name).finish()).int_at("id")
  Person { id, client: with_token(name, admin().post("/accounts/{id}/token", "").text_at("token")) }
}

// ## Surveys and their members

// A survey, as one person reaches it.
pub data Visit { id: Int, client: TestClient, path: Text }

pub fn create_survey(name: Str = "author", body: Str = staff_survey) -> Visit {
  Person { id, client } = add_person(name)
  created = client.post("/surveys", body.replace("Staff survey", "Survey by {name}"))
  Visit { id, client, path: "/surveys/{created.text_at("id")}" }
}

pub fn Visit.get(self, rest: Str = "") -> Reply { @client.get("{@path}{rest}") }

pub fn Visit.set_role(self, account: Int, role: Str) -> Reply {
  @client.put("{@path}/members/{account}", json.object().text("role", role).finish())
}

pub fn Visit.remove(self, other: Visit) -> Reply { @client.delete("{@path}/members/{other.id}") }

pub fn Visit.invite(self, name: Str, role: Str = "respondent") -> Visit {
  Person { id, client } = add_person(name)
  expect @set_role(id, role).status() == 204
  Visit { id, client, path: @path }
}

// ## Answering

pub fn Visit.pick(self, question: Str, choices: Str, revision: Int = 1) -> Reply {
  ids: List<Text> = choices.split(',').map(id => copy id)
  body = json.object().put("revision", revision).put("choices", ids).finish()
  @client.put("{@path}/response/answers/{question}", body)
}

pub fn Visit.say(self, question: Str, text: Str, revision: Int = 1) -> Reply {
  body = json.object().put("revision", revision).put("text", text).finish()
  @client.put("{@path}/response/answers/{question}", body)
}

pub fn Visit.withdraw(self, question: Str) -> Reply {
  @client.delete("{@path}/response/answers/{question}")
}

// Gives answers such as "commute=car meals=lunch,dinner wishes:Soup".
pub fn Visit.fill_in(self, answers: Str) {
  for word in answers.words() {
    reply = match (word.cut('='), word.cut(':')) {
      ((question, some(choices)), _) => @pick(question, choices)
      (_, (question, text)) => @say(question, text else panic("an answer has = or :"))
    }

    expect reply.status() == 204
  }
}

// Answers all five of the sample's questions.
pub fn Visit.answer_as_driver(self) {
  expect @pick("commute", "car").status() == 204
  expect @pick("parking", "no").status() == 204
  expect @say("instead", "Outside {@client.name}'s café").status() == 204
  expect @pick("meals", "breakfast,lunch").status() == 204
  expect @say("wishes", "Soup").status() == 204
}

pub fn Visit.submit(self, revision: Int = 1) -> Reply {
  @client.post("{@path}/response/submit", json.object().put("revision", revision).finish())
}

// Adds a respondent who gives these answers at revision 1, and submits them.
pub fn Visit.add_response(self, answers: Str) {
  member = @invite("respondent")
  member.fill_in(answers)
  expect member.submit().status() == 200
}

// ## Editing

pub fn edit_request(changes: Str, revision: Int) -> Text {
  `{"revision":` + "{revision}" + `,"edits":[` + changes + "]\}"
}

pub fn Visit.change(self, changes: Str, revision: Int = 1) -> Reply {
  @client.post("{@path}/edits", edit_request(changes, revision))
}

pub fn Visit.preview(self, changes: Str, revision: Int = 1) -> Reply {
  @client.post("{@path}/edits/preview", edit_request(changes, revision))
}

// ## Reading replies

// Returns one field of each item in a reply's list, with spaces between them.
pub fn column(reply: Reply, list: Str, field: Str) -> Text {
  count = Size.of(reply.int_at("{list}.size")) else panic("a size isn't negative")
  List.filled_by(count, i => reply.text_at("{list}.{i}.{field}")).join(" ")
}

pub fn Visit.asked(self) -> Text { column(@get("/response"), "questions", "id") }
pub fn Visit.answered(self) -> Text { column(@get("/response"), "answers", "question") }

// Returns each of a summary's entries in brief, as in "boss@1 (gone) 1,1,0,1 good 1/1 poor 0/1".
pub fn entries(reply: Reply) -> List<Text> {
  json.decode<List<Entry>>(reply.json_at("questions")).map(it => {
    name = "{it.question}@{it.same_since}{if it.live { "" } else { " (gone)" }}"
    shares = it.choices.map(choice => " {choice.id} {choice.picked}/{choice.offered}").join("")
    "{name} {it.answered},{it.passed},{it.skipped},{it.absent}{shares}"
  })
}

// Returns an export's lines, once it has checked what comes before them and how each one ends.
pub fn exported(reply: Reply) -> List<Text> {
  expect reply.status() == 200 and reply.header("content-type") == "text/csv; charset=utf-8"
  found: List<Text> = reply.body.split_text("\r\n").map(line => copy line)
  expect found[0]
    == "\u{feff}response,question,same_since,status,version,prompt,choice,label,counted_as,text"
  expect found.last() == ""
  copy found[1..found.size - 1]
}
