// A service that checks a streamer's audio routing. Any number of copies can share the database.
// database.stet has the tables, and access.stet says who may do what. NOTES.md lists the rules that
// every change has to keep.

import cores
import keys
import settings
import system
import server/config
import server/db { Db, Tx }
import server/http
import ./access { Role }
import ./accounts
import ./approval
import ./database
import ./rigs
import ./loading
import ./report_routes
import ./fix_routes
import ./approval_routes
import ./scenes
import ./connections
import ./points
import ./needs

// Whichever route saves an approval, it's for that scene's own routing, which was loaded in the
// same transaction and has no leak, no echo and no unmet need.
claim before access.Streamer.save_approval(_, _, scene_id, granted) inside db.change {
  any loading.load_routing(_, _, id) returned scene {
    id == scene_id and scene.is_clear() and granted.fingerprint == approval.fingerprint_of(scene)
  }
}

fn add_routes(edit router: http.Router<Text>) {
  accounts.add_routes(edit router)
  rigs.add_routes(edit router)
  points.add_routes(edit router)
  connections.add_routes(edit router)
  scenes.add_routes(edit router)
  needs.add_routes(edit router)
  report_routes.add_routes(edit router)
  fix_routes.add_routes(edit router)
  approval_routes.add_routes(edit router)
  router.health("/healthz", () => true)
}

// HOSTS lists the names that the server answers to, and DATABASE_URL names the database.
fn main() {
  system.private_file_modes()  // so that this machine's other users can't read what it saves
  host = settings.host("HOST") else "127.0.0.1"
  port = settings.port("PORT") else 8080
  admin_token = Keys.get("ADMIN_TOKEN") else fail config.invalid("ADMIN_TOKEN", "it isn't set")
  if not keys.has_min_size(admin_token, 16) {
    fail config.invalid("ADMIN_TOKEN", "it's under 16 bytes, so it could be guessed")
  }

  http_config = http.Config { max_body: 65_536, staff_role: Int(Role.admin) }

  // Check the settings first, since a migration can't be undone.
  http_config.validate(host)

  // Admitting a Member or a Streamer to a change locks their rig, across all copies of the server.
  // So a rig's changes take turns, and what a handler has checked is still true when it commits.
  var opened = db.open_from_settings(db.all_read_committed())
  opened.migrate<database.Migrations>()

  // Up to four cores serve requests. They share what's created above, and the database's
  // connections. Each has its own copy of anything that's created inside this call.
  cores.each(config.core_count(port), _ => {
    with Db = opened {
      http.serve(
        host,
        port,
        http_config,
        request => access.sign_in(request, admin_token),
        http.json_errors,
        add_routes,
      )
    }
  })
}
