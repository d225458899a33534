// A primary school's attendance service. NOTES.md lists what must always hold, and README.md says
// how each of those rules is checked.

import cores
import settings
import system
import server/auth
import server/config
import server/http
import server/members
import server/password_reset
import server/private_rows
import server/saved_state
import ./access
import ./roles { Role }
import ./routes/classes
import ./routes/follow_ups
import ./routes/movements
import ./routes/notes
import ./routes/people
import ./routes/pupils
import ./routes/records
import ./routes/registers
import ./routes/report
import ./routes/sessions
import ./routes/terms
import ./school_clock
import ./state { database }

// A child's rows can only be read through the functions that are listed here. The rules show them
// to nobody, and the others have claims about whom they let in.
claim never uses private_rows.read_as except [
  access.open_file,
  access.roll,
  access.follow_ups_of,
  state.State.rules,
]

// Whoever gets an account's code can sign in as that person. So only these two make codes, set
// passwords and roles or let someone back in, and each has a claim about who may call it.
claim never uses password_reset.invite_by_hand except [people.invite_newcomer, people.renew_code]
claim never uses members.set_role except [people.invite_newcomer]
claim never uses members.set_password except [people.renew_code]
claim never uses members.enable except [people.renew_code]

// Each idempotency key is kept in memory for a day, with its reply. The library would let one
// account have enough of them to fill a small server.
const store_options = saved_state.Options { max_idempotency_keys_per_caller: 2_000 }

fn add_routes(edit router: http.Router<Text>) {
  sessions.add_routes(edit router)
  classes.add_routes(edit router)
  people.add_routes(edit router)
  terms.add_routes(edit router)
  pupils.add_routes(edit router)
  registers.add_routes(edit router)
  records.add_routes(edit router)
  movements.add_routes(edit router)
  notes.add_routes(edit router)
  follow_ups.add_routes(edit router)
  report.add_routes(edit router)
  router.health("/healthz", () => true)
}

fn sign_in(request: http.SignInRequest) -> auth.SignIn<Text> {
  members.identify_caller(request, database.members())
}

pub fn main() {
  system.private_file_modes()  // so that this machine's other users can't read what it saves
  host = settings.host("HOST") else "127.0.0.1"
  port = settings.port("PORT") else 8080

  http_config = http.Config {
    max_body: 65_536,
    // A route that takes `Staff` is for the office and the principal.
    staff_role: Role.office.rank,
    logged_params: ["id"],
  }

  // Check the settings first, since opening the data may upgrade it, and that can't be undone.
  http_config.validate(host)
  school_zone = school_clock.configured_zone()
  with saved_state.Store = database.open(store_options),
      settings.Given = settings.give(school_zone) {
    members.add_admin_from_env(
      "PRINCIPAL_NAME",
      "PRINCIPAL_PASSWORD",
      database,
      Role.principal.rank,
    )
    cores.each(config.core_count(port), _ => {
      http.serve(
        host,
        port,
        http_config,
        sign_in,
        http.coded_errors,
        add_routes,
        store: database.upkeep(),
      )
    })
  }
}
