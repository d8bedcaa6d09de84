// The stored builds and the usable patches, numbered for the planner. A patch is usable if it's
// verified and isn't marked as damaged.
part catalog_rules

import error
import ./planner { Graph }
import ./state { State, no_such_build, withdrawn_build }

// What a player needs to fetch a file and check it. `key` is a build's name or a patch's id.
pub data Entry { key: Text, sha256: Text }

// The lists are in the same order as the graph's.
pub type Catalog {
  pub readonly graph: Graph,
  pub readonly builds: List<Entry>,
  pub readonly patches: List<Entry>,
  pub readonly source: ProofOnly<State>,  // what it was made from
  pub readonly revision: Int,
  release: Text?,
  numbers: Map<Text, Size>,  // of the builds, by name
}
  claim @revision == @source.revision and @release == @source.release

  // It has nothing but stored builds and usable patches, and it leaves none of them out.
  claim are_stored_builds(@source, @builds, @graph.builds) and are_numbered(@builds, @numbers)
  claim are_usable_patches(@source, @builds, @patches, @graph.patches)
  claim every a, entry in @patches {
    every b in 0..a { @patches[b].key != entry.key }
  }
  claim every name: Text {
    if @source.builds.row(name) is not none { @numbers.has(name) }
  }
  claim every id: Text {
    if is_usable(@source, id) { has_key(@patches, id) }
  }

pub fn Catalog.of(state: State) -> Catalog {
  claim identical(result.source, state)

  var builds = List<Entry>(), graph_builds = List<planner.Build>(), numbers = Map<Text, Size>()
  for row in state.builds.all() {
    // Each build so far is a stored one, and its name leads to its place.
    invariant are_stored_builds(state, builds, graph_builds)
    invariant every name, number in numbers { builds.get(number)?.key == name }

    build = row.value()
    numbers[row.key()] = builds.size
    builds.push(Entry { key: row.key(), sha256: build.file.sha256 })
    graph_builds.push(planner.Build {
      bytes: build.file.size,
      is_withdrawn: build.is_withdrawn,
      is_damaged: state.is_marked(build.file),
    })
  }

  var patches = List<Entry>(), graph_patches = List<planner.Patch>()
  for row in state.patches.all() {
    patch = row.value()
    if patch.status is not :verified or state.is_marked(patch.file) { continue }
    patches.push(Entry { key: row.key(), sha256: patch.file.sha256 })
    graph_patches.push(planner.Patch {
      from: numbers.get(patch.from) else panic("a patch's builds are stored"),
      to: numbers.get(patch.to) else panic("a patch's builds are stored"),
      bytes: planner.PatchBytes.of(patch.file.size) else panic("a verified patch has a header"),
      shift: patch.shift,
    })
  }

  Catalog {
    graph: Graph(graph_builds, graph_patches),
    builds,
    patches,
    source: proof_only(state),
    revision: state.revision,
    release: state.release,
    numbers,
  }
}

pub fn Catalog.number_of(self, name: Str) -> Size? {
  claim (result is none) == (@source.builds.row(name) is none)
  claim if result is some(number) { @builds.get(number)?.key == name }

  @numbers.get(name)
}

// Returns the build that a route should end at, which is the release unless another is wanted.
pub fn Catalog.target(self, wanted: Str?) -> Size {
  claim succeeds
    == ((wanted else @source.release) is some(key)
      and @source.builds.row(key)?.is_withdrawn == false)
  claim if succeeds { @builds.get(result)?.key == (wanted else @source.release) }

  name = wanted else @release else fail error.conflict("no build is released", code: "no_release")
  number = @number_of(name) else fail no_such_build()
  if @graph.builds[number].is_withdrawn { fail withdrawn_build() }
  number
}
