// The stored builds and the verified patches, numbered for the planner.
import error
import ./planner { Graph }
import ./state { State, no_such_build, withdrawn_build }

// What a player needs to fetch a file and check it. `key` is a build's name or a patch's id.
pub data Entry { key: Text, sha256: Text }

// The lists are in the same order as the graph's.
pub type Catalog {
  pub readonly graph: Graph,
  pub readonly builds: List<Entry>,
  pub readonly patches: List<Entry>,
  pub readonly revision: Int,  // of the State that it was made from
  release: Text?,
  numbers: Map<Text, Size>,  // of the builds, by name
}

// This entry and its build in the graph describe a stored build.
spec fn is_stored_build(state: State, entry: Entry, build: planner.Build) -> Bool {
  stored = state.builds.row(entry.key) else return false
  build.bytes == stored.file.size
    and build.is_withdrawn == stored.is_withdrawn
    and entry.sha256 == stored.file.sha256
}

// This entry and its patch in the graph describe a stored patch that has been verified.
spec fn is_verified_patch(
  state: State,
  builds: [Entry],
  entry: Entry,
  patch: planner.Patch,
) -> Bool {
  stored = state.patches.row(entry.key) else return false
  stored.status is :verified
    and patch.bytes == stored.file.size
    and entry.sha256 == stored.file.sha256
    and builds.get(patch.from)?.key == stored.from
    and builds.get(patch.to)?.key == stored.to
}

pub fn Catalog.of(state: State) -> Catalog {
  claim result.builds.size == result.graph.builds.size and every number, entry in result.builds {
    is_stored_build(state, entry, result.graph.builds[number])
  }

  claim result.patches.size == result.graph.patches.size and every number, entry in result.patches {
    is_verified_patch(state, result.builds, entry, result.graph.patches[number])
  }

  var builds = List<Entry>(), graph_builds = List<planner.Build>(), numbers = Map<Text, Size>()
  for row in state.builds.all() {
    invariant every name, number in numbers { builds.get(number)?.key == name }

    build = row.value()
    numbers[row.key()] = builds.size
    builds.push(Entry { key: row.key(), sha256: build.file.sha256 })
    graph_builds.push(planner.Build { bytes: build.file.size, is_withdrawn: build.is_withdrawn })
  }

  var patches = List<Entry>(), graph_patches = List<planner.Patch>()
  for row in state.patches.all() {
    patch = row.value()
    if patch.status is not :verified { continue }
    patches.push(Entry { key: row.key(), sha256: patch.file.sha256 })
    graph_patches.push(planner.Patch {
      from: numbers.get(patch.from) else panic("a patch's builds are stored"),
      to: numbers.get(patch.to) else panic("a patch's builds are stored"),
      bytes: planner.PatchBytes.of(patch.file.size) else panic("a verified patch has a header"),
    })
  }

  Catalog {
    graph: Graph(graph_builds, graph_patches),
    builds,
    patches,
    revision: state.revision,
    release: state.release,
    numbers,
  }
}

pub fn Catalog.number_of(self, name: Str) -> Size? { @numbers.get(name) }

// Returns the build that a route should end at, which is the release unless another is wanted.
pub fn Catalog.target(self, wanted: Str?) -> Size {
  name = wanted else @release else fail error.conflict("no build is released", code: "no_release")
  number = @number_of(name) else fail no_such_build()
  if @graph.builds[number].is_withdrawn { fail withdrawn_build() }
  number
}
