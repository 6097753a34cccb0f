import tasks
import server/scenarios
import ./main { with_server }
import ./stories { merge_transit }
import ./visits { create_survey }

with scenarios

// ## Answering

test "questions appear after the answers that lead to them" {
  with_server(() => {
    ann = create_survey().invite("ann")
    expect ann.asked() == "commute meals wishes"
    expect ann.pick("parking", "no").text_at("code") == "skipped"
    expect ann.answered() == ""

    ann.answer_as_driver()
    expect ann.asked() == "commute parking instead meals wishes"
    shown = ann.get("/response")
    expect shown.json_at("questions.3.selected") == `["breakfast","lunch"]`
    expect shown.json_at("answers.0.picked") == `[{"id":"car","label":"Car"}]`
    expect shown.text_at("answers.2.text") == "Outside ann's café"
  })
}

test "changing or withdrawing an answer drops those behind it, and nobody else's" {
  with_server(() => {
    author = create_survey()
    (ann, bo) = (author.invite("ann"), author.invite("bo"))
    ann.answer_as_driver()
    bo.answer_as_driver()
    expect ann.pick("commute", "bus").status() == 204
    expect ann.answered() == "meals wishes commute"
    expect bo.withdraw("parking").status() == 204
    expect bo.answered() == "commute meals wishes"
  })
}

test "an answer that doesn't suit its question is refused" {
  with_server(() => {
    ann = create_survey().invite("ann")
    expect ann.pick("commute", "boat").text_at("code") == "bad_answer"
    expect ann.say("commute", "By boat").status() == 422
    expect ann.say("wishes", " ").status() == 400
    expect ann.say("wishes", "a\0b").status() == 400
    expect ann.pick("unknown", "car").status() == 404
    expect ann.pick("commute", "car", revision: 2).status() == 400
    expect ann.answered() == ""
  })
}

test "an answer that's sent from an old page is saved as it was shown, or refused" {
  with_server(() => {
    author = create_survey()
    expect author.change(
      merge_transit + "," + `
        {"op":"rename_section","section":"food","title":"Vending machines"},
        {"op":"remove_question","question":"meals"}
        `
    ).status() == 200
    expect author.pick("commute", "car", revision: 1).text_at("code") == "question_changed"
    expect author.pick("meals", "lunch", revision: 1).text_at("code") == "question_changed"
    expect author.say("wishes", "Soup", revision: 1).status() == 204
    expect author.get("/response").text_at("answers.0.section_title") == "The canteen"
  })
}

test "two tabs can't leave an answer to a skipped question" {
  with_server(() => {
    (ann, first) = (create_survey(), each(0, 1))
    expect ann.pick("commute", "car").status() == 204
    _ = tasks.map_index(2, i => if i == first {
      ann.pick("commute", "bus")
    } else {
      ann.pick("parking", "no")
    })

    expect ann.answered() == "commute"
  })
}

// ## Submitting

test "a response needs the required questions that it reaches, and is then final" {
  with_server(() => {
    ann = create_survey().invite("ann")
    expect ann.pick("commute", "car").status() == 204
    expect ann.submit().text_at("error") == "these need an answer: parking"
    expect ann.pick("commute", "bus").status() == 204
    expect ann.submit().int_at("number") == 1

    expect ann.submit().text_at("code") == "submitted"
    expect ann.pick("commute", "bike").text_at("code") == "submitted"
    expect ann.withdraw("commute").text_at("code") == "submitted"
    expect ann.get("/response").int_at("submitted.number") == 1 and ann.answered() == "commute"
  })
}
