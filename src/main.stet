// A server that verifies game patches, and finds each player the smallest downloads that fit their
// disk. README.md has the API, and NOTES.md the rules that must always hold.
import cores
import file_changes
import io
import semaphore
import settings
import system
import server/config
import server/http
import server/saved_state
import ./access
import ./builds
import ./catalog { Catalog }
import ./catalog_cache
import ./checks
import ./downloads
import ./game_files
import ./patches
import ./players
import ./releases
import ./report
import ./shifts
import ./state { database, State }
import ./uploads
import ./verification

// Apart from the store, only an upload writes a file, and only a loose or temporary one is removed.
claim never uses files except [
  files.read,
  saved_state.Store,
  saved_state.Database.open,
  saved_state.Database.attend,
  io.make_folders,
  io.sync,
  file_changes.remove_temps,
  game_files.Folder.discard,
  uploads.renew,
  uploads.write_body,
]

// Only the two routes that claim to check a file first may send one.
claim never uses downloads.send except [builds.download, patches.download]

// A build that has never been the release only becomes it at a manager's request.
claim never uses State.release_build except [releases.set_release]

// A catalog is costly, so it's only made with a permit, and after a look at the one that's cached.
claim before saved_state.Database<State>.read<Frozen<Catalog>>(
  _, _, _,
) inside semaphore.with_permit {
  catalog_cache.Slot.get called
}

fn add_routes(edit router: http.Router<Text>) {
  // No route that writes is open to players, though a download may mark a damaged file.
  claim before http.Router.adds(_, route, _) {
    not route.writes or route.entry is :credential | :staff
  }

  builds.add_routes(edit router)
  checks.add_routes(edit router)
  patches.add_routes(edit router)
  players.add_routes(edit router)
  releases.add_routes(edit router)
  report.add_routes(edit router)
  shifts.run_in_background(edit router)
  verification.run_in_background(edit router)
  router.health("/healthz", () => true)
}

pub fn main() {
  system.private_file_modes()  // so that this machine's other users can't read what it saves
  host = settings.host("HOST") else "127.0.0.1"
  port = settings.port("PORT") else 8080
  data_folder = settings.path("DATA") else "data"
  folder = game_files.Folder { path: "{data_folder}/files" }
  tokens = access.Tokens.from_env()

  http_config = http.Config {
    max_body: 65_536,
    staff_role: access.manager_role,
    logged_params: ["name", "id"],
  }

  // Check the settings first, since opening the data may upgrade it, and that can't be undone.
  http_config.validate(host)
  with saved_state.Store = database.open(),
      settings.Given = settings.give(folder),
      game_files.FileTurn = semaphore.Semaphore.new(1),
      catalog_cache.CatalogTurn = semaphore.Semaphore.new(1),
      catalog_cache.Latest = catalog_cache.Slot() {
    folder.prepare()
    cores.each(config.core_count(port), _ => {
      http.serve(
        host,
        port,
        http_config,
        request => tokens.sign_in(request),
        http.coded_errors,
        add_routes,
        store: database.upkeep(),
      )
    })
  }
}
