// What it means to follow a route, for the claims on `Graph.route`. This counts free space as a
// launcher would, and calls nothing of the search's.
part of planner

pub spec data Progress { build: Int?, free: Int, downloaded: Int }

// Returns the player after one more step, or none if they can't take it.
pub spec fn Graph.take_step(self, player: Progress, step: Step, in_place: Bool) -> Progress? {
  (to, download) = match step {
    :full(build) => {
      if build >= @builds.size or @builds[build].is_damaged { return none }

      // The installed build may be deleted first.
      if @builds[build].bytes > player.free + @installed_bytes(player.build) { return none }
      (build, @builds[build].bytes)
    }
    :patch(number) => {
      patch = try @patches.get(number)
      if player.build != patch.from { return none }

      // The installed build stays until the new one has been written, or else its file grows.
      fits_beside = patch.bytes + @builds[patch.to].bytes <= player.free
      growth = @builds[patch.to].bytes - @builds[patch.from].bytes
      fits_in_place = patch.shift is some(shift) and patch.bytes + max(shift, growth) <= player.free
      if not (fits_beside or (in_place and fits_in_place)) { return none }
      (patch.to, patch.bytes)
    }
  }

  if @builds[to].is_withdrawn { return none }
  Progress {
    build: to,
    free: player.free + @installed_bytes(player.build) - @builds[to].bytes,
    downloaded: player.downloaded + download,
  }
}

pub spec fn Graph.installed_bytes(self, build: Int?) -> Int {
  number = build else return 0
  @builds.get(number)?.bytes else 0
}

// Returns the player after all of these steps, or none if they can't take one of them.
pub spec fn Graph.follow(
  self,
  installed: Int?,
  free: Int,
  steps: [Step],
  in_place: Bool,
) -> Progress? {
  last = steps.last() else return Progress { build: installed, free, downloaded: 0 }
  @take_step(try @follow(installed, free, steps[..steps.size - 1], in_place), last, in_place)
}

// Returns the bytes that these steps download, or none if they don't get the player to the target.
pub spec fn Graph.route_bytes(
  self,
  installed: Int?,
  target: Int,
  free: Int,
  steps: [Step],
  in_place: Bool,
) -> Int? {
  player = try @follow(installed, free, steps, in_place)
  if player.build == target { player.downloaded } else { none }
}

pub spec fn Graph.makes_withdrawn_build(self, step: Step) -> Bool {
  match step {
    :full(build) => @builds.get(build)?.is_withdrawn != false
    :patch(number) =>
      not (@patches.get(number) is some(patch) and not @builds[patch.to].is_withdrawn)
  }
}
