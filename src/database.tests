import error
import server/db
import server/scenarios
import server/test_db
import ./main { with_server }
import ./stories { drop_food, merge_transit }
import ./visits { create_survey }

with scenarios

test "the database itself refuses to alter what was submitted" {
  with_server(() => {
    author = create_survey()
    expect author.pick("commute", "bus").status() == 204 and author.submit().status() == 200
    before = author.get("/responses/1").body

    with db.Pool = db.new_pool(), db.Db = test_db.of_scene() {
      expect db.execute("update answer set choices = array['car']") fails error.Error { .. }
      expect db.execute("delete from answer") fails error.Error { .. }
      expect db.execute("""
        insert into answer (survey_id, account_id, question, version, revision, section_title, choices)
        select survey_id, account_id, 'meals', 1, 1, 'The canteen', array['lunch'] from answer
        """) fails error.Error { .. }
      expect db.execute("update question_version set wording = '1'") fails error.Error { .. }
      expect db.execute("delete from question_version") fails error.Error { .. }
      expect db.execute("update revision set survey = '1'") fails error.Error { .. }
      expect db.execute("update submission set number = 2") fails error.Error { .. }
      expect db.execute("delete from submission") fails error.Error { .. }

      // This shows that it's the rules that refuse those, and not this way of sending them.
      expect db.execute("update survey set title = 'Renamed'") == 1
    }

    expect author.get("/responses/1").body == before
  })
}

test "the database itself refuses a second submission with the same number" {
  with_server(() => {
    author = create_survey()
    author.add_response("commute=bus")
    author.fill_in("commute=bus")

    with db.Pool = db.new_pool(), db.Db = test_db.of_scene() {
      expect db.execute(
        "insert into submission select id, {author.id}, 1, 1 from survey"
      ) fails error.Error { .. }
      expect db.execute("insert into submission select id, {author.id}, 2, 1 from survey") == 1
    }
  })
}

test "the database itself refuses a second wording for a question's version" {
  with_server(() => {
    author = create_survey()
    author.answer_as_driver()
    before = author.get("/response").body

    // No edit can get there, so this takes the version that the merge is about to use.
    with db.Pool = db.new_pool(), db.Db = test_db.of_scene() {
      expect db.execute("""
        insert into question_version
        select survey_id, question, 2, wording from question_version where question = 'commute'
        """)
        == 1
      expect db.execute("delete from question_version where version = 2") fails error.Error { .. }
    }

    expect author.change("{drop_food},{merge_transit}").status() == 500
    expect author.get("/response").body == before
    expect author.change(drop_food).status() == 200
  })
}
