// Finds the route with the fewest bytes to download. Builds and patches are numbered here, and
// nothing is read from the store.
//
// A player's *room* is their free space plus the size of their installed build. Each step ends by
// deleting all but the build that it made, so the room is the same at every step, and whether a
// step fits doesn't depend on the steps before it.
//
// `in_place` says whether the player's launcher can write a new build over the old one.
part planner_rules, planner_proofs, planner_stability

// A damaged build can't be downloaded in full, but patches may lead from it and to it.
pub data Build { bytes: Size, is_withdrawn: Bool, is_damaged: Bool }

// A patch has a header, so it's never empty, and a cheapest route never goes round in a circle.
pub type PatchBytes = Size where it >= 1

// One whose shift isn't known yet can't be applied in place.
pub data Patch { from: Size, to: Size, bytes: PatchBytes, shift: Size? }

// Downloads the full file of a build, or a patch.
pub type Step = full(Size) | patch(Size)

pub type Graph {
  pub readonly builds: List<Build>,
  pub readonly patches: List<Patch>,
  patches_into: List<List<Size>>,  // for each build
}
  claim @patches_into.size == @builds.size
  claim every patch in @patches { patch.from < @builds.size and patch.to < @builds.size }
  claim every number, patch in @patches { @patches_into[patch.to].has(number) }
  claim every build, numbers in @patches_into {
    every number in numbers { number < @patches.size and @patches[number].to == build }
  }

pub fn Graph.new(take builds: List<Build>, take patches: List<Patch>) -> Graph {
  require patches.all(patch => patch.from < builds.size and patch.to < builds.size)
  claim result.builds == builds and result.patches == patches

  var patches_into = List.filled(builds.size, List<Size>())
  for number, patch in patches { patches_into[patch.to].push(number) }

  Graph { builds, patches, patches_into }
}

// The old build, the patch and the new build are all on the disk until the patch has been applied.
// In place, the two builds share one file.
pub fn Graph.room_for_patch(self, patch: Patch, in_place: Bool) -> Int {
  (from, to) = (@builds[patch.from].bytes, @builds[patch.to].bytes)
  if in_place and patch.shift is some(shift) {
    return patch.bytes + min(from + to, max(from + shift, to))
  }

  patch.bytes + from + to
}

// The cheapest way from some build to the target by patches alone. The target's has no patch.
pub data Chain { bytes: Int, first_patch: Size? }

// Between chains of the same size, the one with the lower rank at its first patch wins. That's the
// one that comes nearest to the target, and then the lowest numbers. So removing a patch that
// wasn't chosen changes nothing, which the report relies on.
fn Graph.rank(self, number: Size) -> (Int, Size, Size) {
  (-@patches[number].bytes, @patches[number].to, number)
}

// Dijkstra's search, backward from the target.
fn Graph.cheapest_chains(self, target: Size, room: Int, in_place: Bool) -> List<Chain?> {
  require target < @builds.size
  claim @are_followable(result, target, room, in_place) and @are_cheapest(result, room, in_place)

  var chains = List<Chain?>.filled(@builds.size, none)
  var waiting = Heap<(Int, Size)>.of([], (a, b) => a < b)
  chains[target] = Chain { bytes: 0, first_patch: none }
  waiting.push((0, target), (a, b) => a < b)

  while waiting.pop((a, b) => a < b) is some((bytes, build)) {
    // Every chain so far is a real way to the target. A patch can only improve on one if the build
    // that it leads to is still waiting, so once none is, they're all the cheapest.
    invariant @are_followable(chains, target, room, in_place)
    invariant every number in 0..@patches.size {
      @is_no_shortcut(chains, number, room, in_place)
        or is_waiting(chains, waiting.items(), @patches[number].to)
    }

    // A chain may start at a withdrawn build, but no patch may lead to one.
    if chains[build]?.bytes != bytes or @builds[build].is_withdrawn { continue }

    for done, number in @patches_into[build] {
      invariant chains[build]?.bytes == bytes
      invariant every i in 0..done {
        @is_no_shortcut(chains, @patches_into[build][i], room, in_place)
      }

      invariant every other in 0..@patches.size {
        @patches[other].to == build
          or @is_no_shortcut(chains, other, room, in_place)
          or is_waiting(chains, waiting.items(), @patches[other].to)
      }

      patch = @patches[number]
      total = bytes + patch.bytes
      if @room_for_patch(patch, in_place) > room { continue }
      if chains[patch.from] is some(known) {
        if known.bytes < total { continue }
        if known.bytes == total and @rank(known.first_patch else continue) <= @rank(number) {
          continue
        }
      }

      chains[patch.from] = Chain { bytes: total, first_patch: number }
      waiting.push((total, patch.from), (a, b) => a < b)
    }
  }

  chains
}

// A full download of `build`, and then its chain.
pub data Reinstall { build: Size, bytes: Int }

// A full download needs nothing that came before it, so it's only ever a route's first step.
fn Graph.cheapest_reinstall(self, chains: [Chain?], room: Int) -> Reinstall? {
  require chains.size == @builds.size
  claim @is_cheapest_reinstall(result, chains, room, @builds.size)

  var best: Reinstall? = none
  for number, build in @builds {
    chain = chains[number] else continue
    if build.is_withdrawn or build.is_damaged or build.bytes > room { continue }
    bytes = build.bytes + chain.bytes
    if best is some(known) and known.bytes <= bytes { continue }
    best = Reinstall { build: number, bytes }
  }

  best
}

// The routes to one target for every player who has the same room.
pub type Plan { pub readonly chains: List<Chain?>, pub readonly reinstall: Reinstall? }

pub fn Graph.plan(self, target: Size, room: Int, in_place: Bool) -> Plan {
  require target < @builds.size
  claim @is_plan(result, target, room, in_place)

  chains = @cheapest_chains(target, room, in_place)
  Plan { reinstall: @cheapest_reinstall(chains, room), chains }
}

// Whether a player with this build does without a full download. A tie goes to the patches.
pub fn Plan.takes_patches(self, build: Size) -> Bool {
  claim result == goes_by_patches(self, build)

  chain = @chains[build] else return false
  reinstall = @reinstall else return true
  chain.bytes <= reinstall.bytes
}

// Returns none if no route fits. `installed` is none for a player who has no stored build.
pub fn Graph.route(
  self,
  installed: Size?,
  target: Size,
  free_bytes: Int,
  in_place: Bool = false,
) -> List<Step>? {
  require target < @builds.size, (installed else target) < @builds.size

  // The player can follow the route, and it ends at the target.
  claim if result is some(route) {
    @route_bytes(installed, target, free_bytes, route, in_place) is not none
  }

  // If any sequence of steps would do, there's a route, and it downloads no more.
  claim every other: List<Step> {
    if @route_bytes(installed, target, free_bytes, other, in_place) is some(other_bytes) {
      result is some(route)
        and @route_bytes(installed, target, free_bytes, route, in_place) is some(bytes)
        and bytes <= other_bytes
    }
  }

  // Nobody is given a withdrawn build, or is turned away though a sound game would fit their disk.
  claim every step in result else [] { not @makes_withdrawn_build(step) }
  claim if not @builds[target].is_withdrawn
      and not @builds[target].is_damaged
      and @builds[target].bytes <= free_bytes + @installed_bytes(installed) {
    result is not none
  }

  // Nobody downloads a damaged build.
  claim every step in result else [] {
    if step is :full(build) { @builds.get(build)?.is_damaged == false }
  }

  // The report relies on these. A route has only patches that are given out at the player's room,
  // and each of those is in the route from its source.
  claim every step in result else [] {
    if step is :patch(number) {
      @is_given(number, target, free_bytes + @installed_bytes(installed), in_place)
    }
  }

  claim every number, patch in @patches {
    if installed == patch.from
        and @is_given(number, target, free_bytes + @installed_bytes(installed), in_place) {
      result is some(route) and route.first() == :patch(number)
    }
  }

  room = free_bytes + if installed is some(build) { @builds[build].bytes } else { 0 }
  plan = @plan(target, room, in_place)
  prove every other: List<Step> {
    if @route_bytes(installed, target, free_bytes, other, in_place) is some(other_bytes) {
      planned_bytes(plan, installed) is some(bytes) and bytes <= other_bytes
    }
  } by {
    no_route_is_cheaper(self, plan, installed, free_bytes, room, other, in_place)
  }

  prove every number in 0..@patches.size {
    if @is_given(number, target, room, in_place) { @gives(plan, number) }
  } by {
    plan_covers(self, target, plan, room, room, number, in_place)
  }

  var steps = List<Step>()
  var at = if installed is some(build) and plan.takes_patches(build) {
    build
  } else {
    reinstall = try plan.reinstall
    steps.push(:full(reinstall.build))
    reinstall.build
  }

  while plan.chains[at]?.first_patch is some(number) {
    invariant at < @builds.size and @is_followable(plan.chains, at, target, room, in_place)
    invariant @follow(installed, free_bytes, steps, in_place) is some(player)
      and player.build == at
      and player.free + @builds[at].bytes == room
      and plan.chains[at] is some(rest)
      and planned_bytes(plan, installed) is some(bytes)
      and player.downloaded + rest.bytes <= bytes
    invariant goes_by_patches(plan, at)
    invariant if installed is some(start) and goes_by_patches(plan, start) {
      if steps.is_empty() {
        at == start
      } else {
        steps[0] is :patch(first) and plan.chains[start]?.first_patch == first
      }
    }

    steps.push(:patch(number))
    at = @patches[number].to
  }

  steps
}
