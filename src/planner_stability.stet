// Why a plan gives out no new patch as the room shrinks, so long as those that it gives out still
// fit.
part of planner

pub spec fn goes_by_patches(plan: Plan, build: Int) -> Bool {
  chain = chain_at(plan.chains, build) else return false
  reinstall = plan.reinstall else return true
  chain.bytes <= reinstall.bytes
}

// The plan gives this patch to the players who have its source.
pub spec fn Graph.gives(self, plan: Plan, number: Int) -> Bool {
  patch = @patches.get(number) else return false
  goes_by_patches(plan, patch.from) and chain_at(plan.chains, patch.from)?.first_patch == number
}

// Some player with this much room is given this patch.
pub spec fn Graph.is_given(self, number: Int, target: Int, room: Int, in_place: Bool) -> Bool {
  any plan: Plan {
    @is_plan(plan, target, room, in_place) and @gives(plan, number)
  }
}

pub spec fn Graph.still_fits(self, plan: Plan, room: Int, in_place: Bool) -> Bool {
  every number, patch in @patches {
    if @gives(plan, number) { @fits(patch, room, in_place) }
  }
}

// A chain that fits less room fits more, so it can't beat the plan for more.
proof fn less_room_is_no_cheaper(
  graph: Graph,
  target: Int,
  wide: Plan,
  more: Int,
  tight: Plan,
  less: Int,
  build: Int,
  in_place: Bool,
) {
  require graph.is_plan(wide, target, more, in_place),
    graph.is_plan(tight, target, less, in_place),
    less <= more
  decreases chain_at(tight.chains, build)?.bytes else 0
  claim if chain_at(tight.chains, build) is some(chain) {
    chain_at(wide.chains, build) is some(best) and best.bytes <= chain.bytes
  }

  claim if chain_at(tight.chains, build)?.first_patch is not none {
    graph.builds.get(target) is some(last) and last.bytes <= less
  }

  if chain_at(tight.chains, build)?.first_patch is some(number) {
    less_room_is_no_cheaper(
      graph,
      target,
      wide,
      more,
      tight,
      less,
      graph.patches[number].to,
      in_place,
    )
  }
}

// A chain that's given out still fits, so the plan for less room is as good.
proof fn given_chains_remain(
  graph: Graph,
  target: Int,
  wide: Plan,
  more: Int,
  tight: Plan,
  less: Int,
  build: Int,
  in_place: Bool,
) {
  require graph.is_plan(wide, target, more, in_place), graph.is_plan(tight, target, less, in_place)
  require graph.still_fits(wide, less, in_place), goes_by_patches(wide, build)
  decreases chain_at(wide.chains, build)?.bytes else 0
  claim chain_at(wide.chains, build) is some(best)
    and chain_at(tight.chains, build) is some(chain)
    and chain.bytes <= best.bytes

  if chain_at(wide.chains, build)?.first_patch is some(number) {
    given_chains_remain(graph, target, wide, more, tight, less, graph.patches[number].to, in_place)
  }
}

// The full download that the plan chose still fits, if the target does.
proof fn the_reinstall_remains(
  graph: Graph,
  target: Int,
  wide: Plan,
  more: Int,
  tight: Plan,
  less: Int,
  in_place: Bool,
) {
  require graph.is_plan(wide, target, more, in_place), graph.is_plan(tight, target, less, in_place)
  require graph.still_fits(wide, less, in_place),
    graph.builds.get(target) is some(last) and last.bytes <= less
  claim if wide.reinstall is some(best) {
    tight.reinstall is some(chosen) and chosen.bytes <= best.bytes
  }

  best = wide.reinstall else return
  given_chains_remain(graph, target, wide, more, tight, less, best.build, in_place)
}

proof fn less_room_gives_nothing_new(
  graph: Graph,
  target: Int,
  wide: Plan,
  more: Int,
  tight: Plan,
  less: Int,
  number: Int,
  in_place: Bool,
) {
  require graph.is_plan(wide, target, more, in_place),
    graph.is_plan(tight, target, less, in_place),
    less <= more
  require graph.still_fits(wide, less, in_place), graph.gives(tight, number)
  claim graph.gives(wide, number)

  patch = graph.patches[number]
  less_room_is_no_cheaper(graph, target, wide, more, tight, less, patch.to, in_place)
  the_reinstall_remains(graph, target, wide, more, tight, less, in_place)

  rival = chain_at(wide.chains, patch.from)?.first_patch else return
  given_chains_remain(graph, target, wide, more, tight, less, graph.patches[rival].to, in_place)

  // Each plan's patch ties with the other's, and wins. So they're the same.
  prove graph.wins_tie(rival, number) and graph.wins_tie(number, rival)
}

// One plan stands for all those with less room, down to where one of its patches stops fitting.
pub proof fn plan_covers(
  graph: Graph,
  target: Int,
  plan: Plan,
  room: Int,
  less: Int,
  number: Int,
  in_place: Bool,
) {
  require graph.is_plan(plan, target, room, in_place),
    less <= room,
    graph.still_fits(plan, less, in_place)
  claim if graph.is_given(number, target, less, in_place) { graph.gives(plan, number) }

  prove every tight: Plan {
    if graph.is_plan(tight, target, less, in_place) and graph.gives(tight, number) {
      graph.gives(plan, number)
    }
  } by {
    less_room_gives_nothing_new(graph, target, plan, room, tight, less, number, in_place)
  }
}
