// A service for crossword word banks, which are searched under each publication's own alphabet.
// NOTES.md lists the rules that must always hold, and README.md says what checks each one.

import cores
import settings
import system
import server/auth
import server/config
import server/http
import server/members
import server/saved_state
import ./access { JoinCode }
import ./accounts
import ./alphabets
import ./banks
import ./entries
import ./exceptions
import ./report
import ./search
import ./state { database }

// The only way to become a member is by `join`, which asks for the code.
claim never uses members.sign_up_by_name except [accounts.join]

fn add_routes(edit router: http.Router<Text>) {
  accounts.add_routes(edit router)
  banks.add_routes(edit router)
  entries.add_routes(edit router)
  alphabets.add_routes(edit router)
  exceptions.add_routes(edit router)
  search.add_routes(edit router)
  report.add_routes(edit router)
  router.background(state.run_cleanups)
  router.health("/healthz", () => true)
}

fn sign_in(request: http.SignInRequest) -> auth.SignIn<Text> {
  members.identify_caller(request, database.members())
}

// HOSTS lists the names that the server answers to, DATA is the folder for its data, and JOIN_CODE
// is what someone has to send to sign up.
fn main() {
  system.private_file_modes()  // so that this machine's other users can't read what it saves
  host = settings.host("HOST") else "127.0.0.1"
  port = settings.port("PORT") else 8080
  join_code = JoinCode.from_settings()

  http_config = http.Config {
    max_body: 1 << 20,
    logged_params: ["bank", "id", "entry"],  // The log shows these for each write.
  }

  // Check the settings first, since opening the data may upgrade it, and that can't be undone.
  http_config.validate(host)
  with saved_state.Store = database.open(), settings.Given = settings.give(join_code) {
    // Up to four cores serve requests. They share what's provided above, and each has its own
    // copy of anything that's created inside this call.
    cores.each(config.core_count(port), _ => {
      http.serve(
        host,
        port,
        http_config,
        sign_in,
        http.coded_errors,
        add_routes,
        store: database.upkeep(),
      )
    })
  }
}
