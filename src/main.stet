// Cover the Empty Station: an HTTP service that staffs an assembly line, on Postgres. Any number of
// copies can share the database. NOTES.md lists the rules that must always hold.
//
// heavy_days, fitness, attendance, floor, chain, search, risks and copy_rules decide, and use no
// ports. floors loads their data, roster saves it, and access says who may reach which table.

import cores
import keys
import settings
import system
import tzdata
import server/config
import server/db { Db }
import server/http
import ./access { Role }
import ./accounts
import ./board
import ./check_ins
import ./copies
import ./cover
import ./database
import ./floors
import ./placements
import ./qualifications
import ./shifts
import ./stations

// A whole shift is only loaded in a snapshot. A change would load it again at every conflict.
claim before floors.load_floor(_, _, _) inside db.snapshot { true }

fn add_routes(edit router: access.Router) {
  accounts.add_routes(edit router)
  stations.add_routes(edit router)
  shifts.add_routes(edit router)
  qualifications.add_routes(edit router)
  check_ins.add_routes(edit router)
  placements.add_routes(edit router)

  // These may go through a whole shift, which in a very large plant nears the default CPU limit.
  router.with(http.Options { cpu: 5s }, group => {
    cover.add_routes(edit group)
    copies.add_routes(edit group)
    board.add_routes(edit group)
  })

  router.health("/healthz", () => true)
}

// HOSTS lists the names that the server answers to, and DATABASE_URL names the database.
pub fn main() {
  system.private_file_modes()  // so that this machine's other users can't read what it saves
  host = settings.host("HOST") else "127.0.0.1"
  port = settings.port("PORT") else 8080
  admin_token = Keys.get("ADMIN_TOKEN") else fail config.invalid("ADMIN_TOKEN", "it isn't set")
  if not keys.has_min_size(admin_token, 16) {
    fail config.invalid("ADMIN_TOKEN", "it's under 16 bytes, so it could be guessed")
  }

  plant_zone = tzdata.load(Env.get("PLANT_ZONE") else "America/Mexico_City")
    else fail config.invalid("PLANT_ZONE", "it isn't the name of a time zone")

  http_config = http.Config { max_body: 65_536, staff_role: Int(Role.admin) }

  // Check the settings first, since a migration can't be undone.
  http_config.validate(host)

  // Transactions behave as if they ran one at a time, across all copies of the server. So what a
  // handler has checked is still true when it commits.
  var opened = db.open_from_settings(db.all_serializable())

  // Postgres sees conflicts between neighboring rows too, so in a rush of check-ins one may lose
  // more often than the usual 16 times. The request's time limit still ends it.
  opened.max_attempts = 100

  // Reading a whole shift may compute for 5 s inside its snapshot, on a core with others that do.
  opened.idle_transaction_timeout = 15s
  opened.migrate<database.Migrations>()

  // Up to four cores serve requests. They share what's created above, and the database's
  // connections. Each has its own copy of anything that's created inside this call.
  cores.each(config.core_count(port), _ => {
    with Db = opened, settings.Given = settings.give(plant_zone) {
      http.serve(
        host,
        port,
        http_config,
        request => access.sign_in(request, admin_token),
        http.json_errors,
        add_routes,
      )
    }
  })
}
