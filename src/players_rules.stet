// What a right reply to a player is. This speaks of the stored builds and patches by name, and
// calls nothing of the catalog's or the planner's.
part of players

// The full file of the build with this name, or the patch with this id.
type Download = full(Text) | patch(Text)

// `installed` is the size of their installation, whether or not that's a stored build.
spec data Player { build: Text?, installed: Int, free: Int, downloaded: Int }

spec fn build_named(state: State, name: Str) -> Build? { state.builds.contents().get(name) }

// No patch leads from a build that was never stored, so it has no name here.
spec fn installed_build(state: State, from: Text?) -> Text? {
  name = try from
  if build_named(state, name) is none { none } else { name }
}

spec fn bytes_of(state: State, name: Str) -> Int { build_named(state, name)?.file.size else 0 }

spec fn installation_bytes(state: State, query: RouteQuery) -> Int {
  name = installed_build(state, query.from) else return query.installed_bytes
  bytes_of(state, name)
}

// Returns the player after one more download, or none if they can't or mustn't take it.
spec fn after_download(
  state: State,
  player: Player,
  download: Download,
  in_place: Bool,
) -> Player? {
  (to, bytes) = match download {
    :full(name) => {
      build = try build_named(state, name)
      if state.has_mark(build.file) { return none }

      // The installed build may be deleted first.
      if bytes_of(state, name) > player.free + player.installed { return none }
      (name, bytes_of(state, name))
    }
    :patch(id) => {
      patch = try state.patches.row(id)
      if patch.status is not :verified or player.build != patch.from { return none }
      if state.has_mark(patch.file) { return none }

      // The installed build stays until the new one has been written, or else its file grows.
      fits_beside = patch.file.size + bytes_of(state, patch.to) <= player.free
      growth = bytes_of(state, patch.to) - player.installed
      fits_in_place =
        patch.shift is some(shift) and patch.file.size + max(shift, growth) <= player.free
      if not (fits_beside or (in_place and fits_in_place)) { return none }
      (patch.to, patch.file.size)
    }
  }

  if build_named(state, to)?.is_withdrawn != false { return none }
  Player {
    build: to,
    installed: bytes_of(state, to),
    free: player.free + player.installed - bytes_of(state, to),
    downloaded: player.downloaded + bytes,
  }
}

spec fn after_downloads(state: State, query: RouteQuery, downloads: [Download]) -> Player? {
  last = downloads.last() else return Player {
    build: installed_build(state, query.from),
    installed: installation_bytes(state, query),
    free: query.free_bytes,
    downloaded: 0,
  }

  after_download(
    state,
    try after_downloads(state, query, downloads[..downloads.size - 1]),
    last,
    query.in_place.is_true,
  )
}

spec fn wanted_build(state: State, query: RouteQuery) -> Text? {
  if query.to is some(name) { name } else { state.release }
}

// Returns the bytes of these downloads, or none if they don't get the player the build they want.
spec fn cost(state: State, query: RouteQuery, downloads: [Download]) -> Int? {
  player = try after_downloads(state, query, downloads)
  name = try player.build
  if wanted_build(state, query) == name and build_named(state, name)?.is_withdrawn == false {
    player.downloaded
  } else {
    none
  }
}

spec fn build_url(name: Str) -> [u8] { "/builds/".bytes + name.bytes + "/file".bytes }
spec fn patch_url(id: Str) -> [u8] { "/patches/".bytes + id.bytes + "/file".bytes }

pub spec fn has_patch(reply: RouteView, id: Str) -> Bool {
  any step in reply.steps { step.url.bytes == patch_url(id) }
}

// All that the game and its downloads may take up at once.
spec fn disk_bytes(state: State, query: RouteQuery) -> Int {
  query.free_bytes + installation_bytes(state, query)
}

// The step says where this download is, what its file is, what build it makes, and how. A patch is
// only applied in place if there's no room for both builds.
spec fn describes(state: State, query: RouteQuery, step: StepView, download: Download) -> Bool {
  made = build_named(state, step.build) else return false
  step.build_bytes == made.file.size and step.build_sha256 == made.file.sha256 and match download {
    :full(name) => step.kind is :full
      and step.shift_bytes is none
      and step.url.bytes == build_url(name)
      and step.build == name
      and step.bytes == made.file.size
      and step.sha256 == made.file.sha256
    :patch(id) => state.patches.row(id) is some(patch)
      and step.url.bytes == patch_url(id)
      and step.build == patch.to
      and step.bytes == patch.file.size
      and step.sha256 == patch.file.sha256
      and if bytes_of(state, patch.from) + step.bytes + made.file.size <= disk_bytes(state, query) {
        step.kind is :patch and step.shift_bytes is none
      } else {
        step.kind is :patch_in_place and step.shift_bytes == patch.shift
      }
  }
}

// The reply describes these downloads, which get the player the build that they want.
spec fn describes_route(
  state: State,
  query: RouteQuery,
  reply: RouteView,
  downloads: [Download],
) -> Bool {
  reply.from == installed_build(state, query.from)
    and wanted_build(state, query) == reply.to
    and cost(state, query, downloads) == reply.download_bytes
    and reply.steps.size == downloads.size
    and every i, step in reply.steps { describes(state, query, step, downloads[i]) }
}

spec fn is_right_reply(state: State, query: RouteQuery, reply: RouteView) -> Bool {
  (any downloads: List<Download> { describes_route(state, query, reply, downloads) })
    and every other: List<Download> {
      if cost(state, query, other) is some(bytes) { reply.download_bytes <= bytes }
    }
}

spec fn has_no_route(state: State, query: RouteQuery) -> Bool {
  every downloads: List<Download> { cost(state, query, downloads) is none }
}

// The rest of this part says what must never happen to a player, without using `cost` or
// `describes`. Keep it that way, so that a slip in those can't hide here too.

// Nobody is left with a withdrawn build, even on the way.
spec fn makes_no_withdrawn_build(state: State, reply: RouteView) -> Bool {
  every step in reply.steps { build_named(state, step.build)?.is_withdrawn == false }
}

// Nobody is sent to a file that's marked as damaged.
spec fn has_no_marked_file(state: State, reply: RouteView) -> Bool {
  every step in reply.steps { has_unmarked_file(state, step) }
}

// The step's URL is that of a stored file that isn't marked as damaged.
spec fn has_unmarked_file(state: State, step: StepView) -> Bool {
  match step.kind {
    :full => step.url.bytes == build_url(step.build)
      and build_named(state, step.build) is some(build)
      and not state.has_mark(build.file)
    :patch | :patch_in_place => any id: Text {
      step.url.bytes == patch_url(id)
        and state.patches.row(id) is some(patch)
        and not state.has_mark(patch.file)
    }
  }
}

// Nobody runs out of disk during a step, or is told to patch in place unless they said they can.
spec fn is_safe_to_follow(state: State, query: RouteQuery, reply: RouteView) -> Bool {
  every step in reply.steps { is_safe_to_take(state, query, step) }
}

// The launcher knows this kind of step, and taking it in that way doesn't overfill the disk.
spec fn is_safe_to_take(state: State, query: RouteQuery, step: StepView) -> Bool {
  left = disk_bytes(state, query) - step.bytes
  if step.kind is :full { return left >= 0 }
  any id: Text {
    step.url.bytes == patch_url(id)
      and state.patches.row(id) is some(patch)
      and if step.kind is :patch {
        bytes_of(state, patch.from) + step.build_bytes <= left
      } else {
        query.in_place.is_true
          and patch.shift is some(shift)
          and step.shift_bytes == shift
          and bytes_of(state, patch.from) + shift <= left
          and step.build_bytes <= left
      }
  }
}

// A sound game would fit in place of the player's installation, so they mustn't be turned away.
spec fn full_download_would_do(state: State, query: RouteQuery) -> Bool {
  wanted_build(state, query) is some(name)
    and build_named(state, name) is some(build)
    and not build.is_withdrawn
    and not state.has_mark(build.file)
    and build.file.size <= query.free_bytes + installation_bytes(state, query)
}
