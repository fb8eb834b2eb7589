// The attendance service of a whip's office. Any number of copies can share the database.
// NOTES.md lists the rules that must always hold.

import cores
import keys
import settings
import system
import server/config
import server/db { Db, Tx }
import server/http
import ./access { Role }
import ./accounts
import ./breaches
import ./database
import ./forecasts
import ./leaves
import ./members
import ./pairs
import ./parties
import ./recalls
import ./records
import ./refusals
import ./results
import ./seats
import ./suspensions
import ./terms
import ./votes

// Nothing is written but in a change, and for one of the callers who wait for their turn.
claim before Db.write inside db.change {
  access.Clerk.admit returned _
    or access.Whip.admit returned _
    or access.Admin.admit returned _
    or access.TokenIssuer.admit returned _
}

// Whichever route adds a leave, it's only granted if it was found safe in the same transaction.
claim before leaves.insert(_, saved, status) inside db.change {
  if status is :granted {
    last leaves.weigh(_, saved.member_id, saved.first_day, saved.last_day) returned found
      and found.is_safe
  }
}

// A route that adds several leaves can't give them all the same spare vote, since each one that's
// granted was weighed after those before it were added.
claim before leaves.insert(_, saved, status) inside db.change {
  if status is :granted {
    after leaves.insert returned _ {
      leaves.weigh(_, saved.member_id, saved.first_day, saved.last_day) returned _
    }
  }
}

fn add_routes(edit router: http.Router<Text>) {
  // Only the health check is open to a stranger.
  claim before http.Router.adds(_, route, _) {
    route.entry is :credential | :staff or route.text == "GET /healthz"
  }

  accounts.add_routes(edit router)
  seats.add_routes(edit router)
  parties.add_routes(edit router)
  members.add_routes(edit router)
  terms.add_routes(edit router)
  suspensions.add_routes(edit router)
  votes.add_routes(edit router)
  forecasts.add_routes(edit router)
  results.add_routes(edit router)
  leaves.add_routes(edit router)
  recalls.add_routes(edit router)
  pairs.add_routes(edit router)
  records.add_routes(edit router)
  breaches.add_routes(edit router)
  router.health("/healthz", () => true)
}

// HOSTS lists the names that the server answers to, and DATABASE_URL names the database.
fn main() {
  system.private_file_modes()  // so that this machine's other users can't read what it saves
  host = settings.host("HOST") else "127.0.0.1"
  port = settings.port("PORT") else 8080
  admin_token = Keys.get("ADMIN_TOKEN") else fail config.invalid("ADMIN_TOKEN", "it isn't set")
  if not keys.has_min_size(admin_token, 16) {
    fail config.invalid("ADMIN_TOKEN", "it's under 16 bytes, so it could be guessed")
  }

  // Weighing or scoring years of votes can take longer than the default limit on CPU time.
  http_config = http.Config { max_body: 1 << 20, cpu: 5s, staff_role: Int(Role.whip) }

  // Check the settings first, since a migration can't be undone.
  http_config.validate(host)

  // Writes take turns (src/access.stet). At this level, each sees what was saved while it waited.
  var opened = db.open_from_settings(db.all_read_committed())
  opened.migrate<database.Migrations>()

  // Up to four cores serve requests. They share what's created above, and the database's
  // connections. Each has its own copy of anything that's created inside this call
  // (`stet doc SERVICE.cores`).
  cores.each(config.core_count(port), _ => {
    with Db = opened {
      http.serve(
        host,
        port,
        http_config,
        request => access.sign_in(request, admin_token),
        refusals.respond,
        add_routes,
      )
    }
  })
}
