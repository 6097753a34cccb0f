import server/scenarios
import ./main { with_server }
import ./stories { drop_food, merge_transit }
import ./visits { column, create_survey }

with scenarios

test "analysts see each revision, and the edits that led to it" {
  with_server(() => {
    author = create_survey()
    (analyst, ann) = (author.invite("analyst", "analyst"), author.invite("ann"))
    first = author.get().body
    expect author.change("{merge_transit},{drop_food}").status() == 200

    listed = analyst.get("/revisions")
    expect column(listed, "items.1.steps", "change.op") == "merge_choices remove_section"
    expect column(listed, "items.1.steps", "verdict.class") == "new_version harmless"
    expect analyst.get("/revisions/1").body == first
    expect analyst.get("/revisions/2").text_at("questions.0.merged_into.bus") == "transit"
    expect analyst.get("/revisions/3").status() == 404
    expect ann.get("/revisions").status() == 403 and ann.get("/revisions/1").status() == 403
  })
}
