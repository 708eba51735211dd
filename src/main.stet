// A service that resolves a documentation link by the date that it was cited. Any number of copies
// can share the database. NOTES.md lists the rules that must always hold.

import cores
import keys
import settings
import system
import server/config
import server/db { Db, Tx }
import server/http
import ./access { Role }
import ./accounts
import ./calendar
import ./changes
import ./database
import ./history { Addition }
import ./links
import ./lookup
import ./place_choices
import ./plan_report
import ./redirects
import ./refusals
import ./reports
import ./routes { QueryNames, Routes }

// Whichever route it is, steps go into force only if they've already happened, or if an editor is
// approving them ahead of their day.
claim before history.revise(_, _, added) inside db.change {
  if added is some(addition) { has_happened(addition) or is_approved_in_time(addition) }
}

claim never uses history.save_steps except [history.revise]
claim never uses history.save_stays except [history.revise]

spec fn has_happened(addition: Addition) -> Bool {
  every step in addition.steps {
    any calendar.today() returned today { step.on <= today }
  }
}

// `mark_approved` takes an Editor, so nobody else can call it.
spec fn is_approved_in_time(addition: Addition) -> Bool {
  changes.mark_approved(id: addition.change_id) returned _
    and any changes.find(_, id) returned change {
      id == addition.change_id
        and change.status is :proposed
        and change.steps.value == addition.steps
        and any calendar.today() returned today { change.scheduled_on is some(day) and day > today }
    }
}

fn add_routes(edit router: any Routes of Text) {
  accounts.add_routes(edit router)
  changes.add_routes(edit router)
  links.add_routes(edit router)
  lookup.add_routes(edit router)
  place_choices.add_routes(edit router)
  plan_report.add_routes(edit router)
  redirects.add_routes(edit router)
  reports.add_routes(edit router)
}

// HOSTS lists the names that the server answers to, and DATABASE_URL names the database.
pub fn main() {
  system.private_file_modes()  // so that this machine's other users can't read what it saves
  host = settings.host("HOST") else "127.0.0.1"
  port = settings.port("PORT") else 8080
  admin_token = Keys.get("ADMIN_TOKEN") else fail config.invalid("ADMIN_TOKEN", "it isn't set")
  if not keys.has_min_size(admin_token, 16) {
    fail config.invalid("ADMIN_TOKEN", "it's under 16 bytes, so it could be guessed")
  }

  // A large change to a much-merged part of the site can take seconds to check.
  http_config = http.Config { max_body: 2 << 20, cpu: 10s, staff_role: Int(Role.admin) }

  // Check the settings first, since a migration can't be undone.
  http_config.validate(host)

  // Transactions behave as if they ran one at a time, across all copies of the server. So what a
  // handler has checked is still true when it commits.
  var opened = db.open_from_settings(db.all_serializable())
  opened.migrate<database.Migrations>()

  // Up to four cores serve requests. They share what's created above, and the database's
  // connections.
  cores.each(config.core_count(port), _ => {
    with Db = opened {
      query_names = QueryNames.of(add_routes)
      http.serve(
        host,
        port,
        http_config,
        request => access.sign_in(request, admin_token),
        (request, e) => refusals.respond(request, query_names.first_refusal(request, e)),
        router => {
          add_routes(edit router)
          router.health("/healthz", () => true)
        },
      )
    }
  })
}
