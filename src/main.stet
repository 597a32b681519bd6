// An HTTP store of gridded files, which serves slices of them. NOTES.md has its rules.
//
// - Geometry, with no input or output: axes, grids, numbers, arcs, layouts and selection.
// - From a query to bytes: queries, then slices, then assembly, which plans with reads.
// - Links: links writes a slice's link, and works the slice out again from it.
// - Proofs: offsets and selection_spec define the claims' terms, and the longer lemmas are in
//   proofs/.
// - Storage: state has the tables, and vault has the arrays on disk.
// - Routes: datasets, files, uploads and downloads. Their JSON is in descriptions.

import cores
import settings
import system
import server/auth
import server/config
import server/http
import server/saved_state
import ./datasets
import ./downloads
import ./files
import ./state { database }
import ./uploads
import ./vault

const staff_role = 1

fn add_routes(edit router: http.Router<Text>) {
  claim before http.Router.adds(_, route, _) { route.entry is :staff or not route.writes }

  datasets.add_routes(edit router)
  files.add_routes(edit router)
  uploads.add_routes(edit router)
  downloads.add_routes(edit router)
  router.health("/healthz", () => true)
}

// STAFF_TOKENS lists the staff, as name:token pairs. HOSTS lists the names that the server answers
// to, and DATA is the folder for its data.
fn main() {
  system.private_file_modes()
  host = settings.host("HOST") else "127.0.0.1"
  port = settings.port("PORT") else 8080
  staff = config.tokens_from_env("STAFF_TOKENS")
  http_config = http.Config { max_body: 65_536, staff_role, logged_params: ["dataset", "file"] }

  // Check the settings first, since opening the data may upgrade it, and that can't be undone.
  http_config.validate(host)
  with saved_state.Store = database.open() {
    vault.prepare()
    cores.each(config.core_count(port), _ => {
      http.serve(
        host,
        port,
        http_config,
        request => auth.by_proof(auth.verify_token(request.bearer(), staff), staff_role),
        http.coded_errors,
        add_routes,
        store: database.upkeep(),
      )
    })
  }
}
