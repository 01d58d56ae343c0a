// A service that joins the dumps of trucks' circular recorders into stretches of history. Nobody
// signs in. NOTES.md lists the rules that must always hold, and README.md says what checks each.
//
// The routes are in trucks.stet, dumps.stet, history.stet and rulings.stet, and what they store is
// in state.stet. To follow a dump, start at `upload` in dumps.stet. It makes the dump's
// fingerprints, and compare.stet finds its fits with earlier dumps. history.stet says how those
// become stretches. The tests in scenes/ run the whole server, and the long proofs are in proofs/.

import cores
import settings
import system
import server/auth
import server/config
import server/http
import server/saved_state
import server/saved_state_disk
import ./dumps
import ./history
import ./rulings
import ./state { database }
import ./trucks

fn add_routes(edit router: http.Router<()>) {
  trucks.add_routes(edit router)
  dumps.add_routes(edit router)
  history.add_routes(edit router)
  rulings.add_routes(edit router)
  router.health("/healthz", () => true)
}

// HOSTS lists the names that the server answers to, and DATA is the folder for its data.
fn main() {
  system.private_file_modes()  // so that this machine's other users can't read what it saves
  host = settings.host("HOST") else "127.0.0.1"
  port = settings.port("PORT") else 8080

  // When many trucks upload at once, a dump may wait minutes for room in memory.
  http_config = http.Config { max_body: 65_536, queue_timeout: 10m }

  // Check the settings first, since opening the data may upgrade it, and that can't be undone.
  http_config.validate(host)
  with saved_state.Store = saved_state_disk.open(database) {
    cores.each(config.core_count(port), _ => {
      http.serve(
        host,
        port,
        http_config,
        auth.no_sign_in,
        http.coded_errors,
        add_routes,
        store: database.upkeep(),
      )
    })
  }
}
