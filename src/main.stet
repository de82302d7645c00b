// The crossword desk's server. routes/ has its handlers, and state/ its data and rules.
import cores
import logging
import settings
import system
import server/config
import server/http
import server/saved_state
import ./routes/accounts
import ./routes/editing
import ./routes/submissions
import ./sign_in
import ./state/state { database, editor_role }

fn add_routes(edit router: http.Router<Text>) {
  accounts.add_routes(edit router)
  submissions.add_routes(edit router)
  editing.add_routes(edit router)
  router.health("/healthz", () => true)
}

fn main() {
  system.private_file_modes()  // so that this machine's other users can't read what it saves
  host = settings.host("HOST") else "127.0.0.1"
  port = settings.port("PORT") else 8080
  http_config = http.Config {
    max_body: sign_in.usual_max_body,
    staff_role: editor_role,
    logged_params: ["id"],
  }

  // Check the settings first, since opening the data may upgrade it, and that can't be undone.
  http_config.validate(host)
  invitation = accounts.Invitation { code: settings.secret("JOIN_CODE") }
  with saved_state.Store = database.open(), settings.Given = settings.give(invitation) {
    accounts.install_chief()
    if invitation.code is none {
      logging.warn("JOIN_CODE is empty or unset, so anyone may join")
    }

    cores.each(config.core_count(port), _ => {
      http.serve(
        host,
        port,
        http_config,
        sign_in.identify,
        http.coded_errors,
        add_routes,
        store: database.upkeep(),
      )
    })
  }
}
