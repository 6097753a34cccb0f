// A survey service whose surveys can be edited while people answer them. NOTES.md lists the rules
// that it keeps. Any number of copies can share the database.

import cores
import keys
import settings
import system
import server/config
import server/db { Db }
import server/http
import ./access { Login }
import ./accounts
import ./database
import ./editing
import ./export
import ./history
import ./members
import ./refusals
import ./responding
import ./results
import ./revisions
import ./summary
import ./surveys
import ./turns
import ./unfinished

// A new route can't save a revision and skip the steps that go with that.
claim never uses revisions.publish except [surveys.create_survey, editing.edit_survey]

// Other people's unfinished answers are only read to fit them to an edit, which returns nothing.
claim never uses access.Author.unfinished_answers except [unfinished.fit]
claim never uses access.Author.deletable_answers except [unfinished.fit]

fn add_routes(edit router: http.Router<Login>) {
  accounts.add_routes(edit router)
  surveys.add_routes(edit router)
  members.add_routes(edit router)
  responding.add_routes(edit router)
  results.add_routes(edit router)
  summary.add_routes(edit router)
  export.add_routes(edit router)
  editing.add_routes(edit router)
  history.add_routes(edit router)
  router.health("/healthz", () => true)
}

fn main() {
  system.private_file_modes()
  host = settings.host("HOST") else "127.0.0.1"
  port = settings.port("PORT") else 8080
  admin_token = Keys.get("ADMIN_TOKEN") else fail config.invalid("ADMIN_TOKEN", "it isn't set")
  if not keys.has_min_size(admin_token, 16) {
    fail config.invalid("ADMIN_TOKEN", "it's under 16 bytes, so it could be guessed")
  }

  // The largest pages take seconds to build, and a request that runs out of CPU time gets 500.
  http_config = http.Config { max_body: turns.max_body, cpu: 10s, staff_role: access.admin_rank }

  // Check the settings first, since a migration can't be undone.
  http_config.validate(host)

  // A survey's writes take turns under a lock. If they were serializable instead, an edit, which
  // reads every unfinished response, would keep losing to the answers that arrive meanwhile.
  var opened = db.open_from_settings(db.all_read_committed())
  opened.migrate<database.Migrations>()

  cores.each(config.core_count(port), _ => {
    with Db = opened {
      http.serve(
        host,
        port,
        http_config,
        request => access.sign_in(request, admin_token),
        refusals.respond,
        add_routes,
        order: turns.BySurvey {},
      )
    }
  })
}
