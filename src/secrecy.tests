// What others can tell about an unfinished response.

import server/scenarios { Reply, anonymous }
import server/two_worlds
import ./core/samples { staff_survey }
import ./main { with_server }
import ./stories { drop_commute, drop_food, drop_lunch, merge_transit, parking_for_bikes }
import ./visits { Person, Visit, add_person, create_survey }

with scenarios

test "no route shows an analyst or a respondent an unfinished response" {
  set_time_limit(10m)
  two_worlds.run(with_server, worlds => {
    author = create_survey()
    (ann, bo, cy) = (author.invite("ann"), author.invite("bo"), author.invite("cy", "analyst"))
    expect cy.pick("commute", "bike").status() == 204 and cy.submit().status() == 200
    expect bo.pick("commute", "bus").status() == 204
    _ = worlds.secretly(
      owner: ann.client,
      outsiders: [bo.client, cy.client, anonymous()],
      () => ann.pick("meals", "lunch"),
    )
  })
}

// The tests below play one scene in two surveys that differ only in a secret, and compare all that
// an outsider is sent. They cover edits and authors, for whom server/two_worlds doesn't finish.

const replace_wishes: Str =
  `{"op":"replace_question","question":"wishes","prompt":"Any allergies?","kind":"text"}`

// Returns a reply without the times in it, which differ between two plays of a scene.
fn timeless(reply: Reply) -> Text {
  "{reply.status()} {reply.body.split('"').filter(part => not part.starts_with("2027-")).join("'")}"
}

// Returns what someone in `role` is sent, around an edit of a survey that Ann and Bo have begun.
fn sent_to(role: Str, cast: [Person], by_ann: Str, by_bo: Str) -> List<Text> {
  path = "/surveys/{cast[0].client.post("/surveys", staff_survey).text_at("id")}"
  [author, ann, bo, cy] = cast.map(person => Visit { id: person.id, client: person.client, path })
    else panic("there are four people")
  for member in [ann, bo] {
    expect author.set_role(member.id, "respondent").status() == 204
  }

  expect author.set_role(cy.id, role).status() == 204
  ann.fill_in(by_ann)
  bo.fill_in(by_bo)

  costly = "{drop_lunch},{parking_for_bikes},{replace_wishes}"
  reads = [
    "", "/response", "/responses", "/responses/1", "/revisions", "/revisions/1", "/members",
    "/summary", "/summary?question=meals&choice=lunch", "/export",
    "/export?question=commute&choice=car",
  ]

  var sent = [cy.pick("commute", "bike"), cy.say("instead", "Here"), cy.submit()]
    + reads.map(rest => cy.get(rest))
    + [drop_lunch, merge_transit, drop_food, drop_commute, costly].map(edits => cy.preview(edits))

  for edits in ["{costly},{drop_commute}", costly] { sent.push(cy.change(edits)) }
  expect author.change(costly).status() == if role == "author" { 409 } else { 200 }
  sent += [cy.remove(ann), cy.preview(drop_food, 2)] + reads.map(rest => cy.get(rest))
  sent.map(timeless)
}

fn four_people() -> List<Person> { ["author", "ann", "bo", "cy"].map(add_person) }

test "an analyst or a respondent can't tell that an unfinished response is there at all" {
  with_server(() => {
    (role, cast) = (each("analyst", "respondent"), four_people())
    expect sent_to(role, cast, "commute=car parking=no meals=lunch wishes:Soup", "meals=dinner")
      == sent_to(role, cast, "", "")
  })
}

test "an author is told how many unfinished responses there are, and nothing else about them" {
  set_time_limit(5m)
  with_server(() => {
    (cast, driver) = (four_people(), "commute=car parking=no instead:Roof")
    diner = "commute=bus meals=lunch wishes:Soup"
    told = sent_to("author", cast, driver, diner)

    // Whose each response is, its texts, its order, its picks, and which questions it answers.
    expect sent_to("author", cast, diner, driver) == told
    expect sent_to("author", cast, driver.replace("Roof", "Street"), diner) == told
    expect sent_to("author", cast, driver, "wishes:Soup meals=lunch commute=bus") == told
    expect sent_to("author", cast, driver, "commute=bike meals=dinner,lunch wishes:Soup") == told
    expect sent_to("author", cast, driver, diner.replace("lunch", "dinner")) == told

    // The edits cost these two nothing, and the next two all that they have.
    expect sent_to("author", cast, "commute=train", "meals=breakfast") == told
    expect sent_to("author", cast, "meals=lunch", "wishes:Soup") == told

    expect sent_to("author", cast, driver, "") != told
  })
}
