// What it means for a catalog to describe the stored builds and patches.
part of catalog

// This entry and its build in the graph describe a stored build.
spec fn is_stored_build(state: State, entry: Entry, build: planner.Build) -> Bool {
  stored = state.builds.row(entry.key) else return false
  build.bytes == stored.file.size
    and build.is_withdrawn == stored.is_withdrawn
    and build.is_damaged == state.has_mark(stored.file)
    and entry.sha256 == stored.file.sha256
}

// This entry and its patch in the graph describe a stored patch that's usable.
spec fn is_usable_patch(state: State, builds: [Entry], entry: Entry, patch: planner.Patch) -> Bool {
  stored = state.patches.row(entry.key) else return false
  stored.status is :verified
    and not state.has_mark(stored.file)
    and patch.bytes == stored.file.size
    and patch.shift == stored.shift
    and entry.sha256 == stored.file.sha256
    and builds.get(patch.from)?.key == stored.from
    and builds.get(patch.to)?.key == stored.to
}

spec fn are_stored_builds(state: State, entries: [Entry], builds: [planner.Build]) -> Bool {
  entries.size == builds.size
    and every number, entry in entries { is_stored_build(state, entry, builds[number]) }
}

spec fn are_usable_patches(
  state: State,
  builds: [Entry],
  entries: [Entry],
  patches: [planner.Patch],
) -> Bool {
  entries.size == patches.size
    and every number, entry in entries { is_usable_patch(state, builds, entry, patches[number]) }
}

// Each build is listed once, and its name leads to its place.
spec fn are_numbered(builds: [Entry], numbers: Map<Text, Size>) -> Bool {
  (every name, number in numbers { builds.get(number)?.key == name })
    and every number, entry in builds { numbers.get(entry.key) == number }
}

spec fn is_usable(state: State, id: Str) -> Bool {
  state.patches.row(id) is some(patch)
    and patch.status is :verified
    and not state.has_mark(patch.file)
}

spec fn has_key(entries: [Entry], key: Str) -> Bool {
  any entry in entries { entry.key == key }
}
