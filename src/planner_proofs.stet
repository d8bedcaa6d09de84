// What the search maintains, and why that makes its route the cheapest.
part of planner

spec fn Graph.fits(self, patch: Patch, room: Int, in_place: Bool) -> Bool {
  from = @builds.get(patch.from) else return false
  to = @builds.get(patch.to) else return false
  from.bytes + patch.bytes + to.bytes <= room
    or (in_place
      and patch.shift is some(shift)
      and patch.bytes + max(from.bytes + shift, to.bytes) <= room)
}

spec fn Graph.is_usable(self, patch: Patch, room: Int, in_place: Bool) -> Bool {
  @builds.get(patch.to)?.is_withdrawn == false and @fits(patch, room, in_place)
}

spec fn chain_at(chains: [Chain?], build: Int) -> Chain? {
  if 0 <= build < chains.size { chains[build] } else { none }
}

// The chain of `build` starts with a usable patch, and leaves enough bytes for the rest.
spec fn Graph.is_followable(
  self,
  chains: [Chain?],
  build: Int,
  target: Int,
  room: Int,
  in_place: Bool,
) -> Bool {
  chain = chain_at(chains, build) else return true
  number = chain.first_patch else return build == target and chain.bytes == 0
  patch = @patches.get(number) else return false
  rest = chain_at(chains, patch.to) else return false
  patch.from == build
    and @is_usable(patch, room, in_place)
    and 0 <= rest.bytes
    and patch.bytes + rest.bytes <= chain.bytes
}

spec fn Graph.are_followable(
  self,
  chains: [Chain?],
  target: Int,
  room: Int,
  in_place: Bool,
) -> Bool {
  chains.size == @builds.size
    and chain_at(chains, target)?.bytes == 0
    and every build in 0..chains.size { @is_followable(chains, build, target, room, in_place) }
}

// Patch `a` is `b`, or wins a tie with it.
spec fn Graph.wins_tie(self, a: Int, b: Int) -> Bool {
  first = @patches.get(a) else return false
  second = @patches.get(b) else return false
  if first.bytes != second.bytes { return first.bytes > second.bytes }
  if first.to != second.to { return first.to < second.to }
  a <= b
}

// Taking this patch wouldn't improve on the chain of its source, or win a tie with it.
spec fn Graph.is_no_shortcut(
  self,
  chains: [Chain?],
  number: Int,
  room: Int,
  in_place: Bool,
) -> Bool {
  patch = @patches.get(number) else return true
  rest = chain_at(chains, patch.to) else return true
  if not @is_usable(patch, room, in_place) { return true }
  chain = chain_at(chains, patch.from) else return false
  chain.bytes < patch.bytes + rest.bytes
    or (chain.bytes == patch.bytes + rest.bytes
      and @wins_tie(chain.first_patch else number, number))
}

spec fn Graph.are_cheapest(self, chains: [Chain?], room: Int, in_place: Bool) -> Bool {
  every number in 0..@patches.size { @is_no_shortcut(chains, number, room, in_place) }
}

spec fn is_waiting(chains: [Chain?], waiting: [(Int, Size)], build: Size) -> Bool {
  chain_at(chains, build) is some(chain) and waiting.has((chain.bytes, build))
}

// The bytes of a full download of `build` and then its chain, if that's possible.
spec fn Graph.reinstall_bytes(self, chains: [Chain?], build: Int, room: Int) -> Int? {
  full = try @builds.get(build)
  chain = try chain_at(chains, build)
  if full.is_withdrawn or full.is_damaged or full.bytes > room {
    none
  } else {
    full.bytes + chain.bytes
  }
}

// No reinstall of the first `count` builds is cheaper.
spec fn Graph.is_cheapest_reinstall(
  self,
  best: Reinstall?,
  chains: [Chain?],
  room: Int,
  count: Int,
) -> Bool {
  (if best is some(chosen) {
    @reinstall_bytes(chains, chosen.build, room) == chosen.bytes
  } else {
    true
  })
    and every build in 0..count {
      if @reinstall_bytes(chains, build, room) is some(bytes) {
        best is some(chosen) and chosen.bytes <= bytes
      }
    }
}

pub spec fn Graph.is_plan(self, plan: Plan, target: Int, room: Int, in_place: Bool) -> Bool {
  @are_followable(plan.chains, target, room, in_place)
    and @are_cheapest(plan.chains, room, in_place)
    and @is_cheapest_reinstall(plan.reinstall, plan.chains, room, @builds.size)
}

// The bytes of the route that a plan gives this player.
spec fn planned_bytes(plan: Plan, installed: Int?) -> Int? {
  chain = chain_at(plan.chains, installed else -1) else return plan.reinstall?.bytes
  reinstall = plan.reinstall else return chain.bytes
  min(chain.bytes, reinstall.bytes)
}

// Wherever a player has got to, going on by that build's chain is no better than the plan.
proof fn no_route_is_cheaper(
  graph: Graph,
  plan: Plan,
  installed: Int?,
  free: Int,
  room: Int,
  steps: [Step],
  in_place: Bool,
) {
  require room == free + graph.installed_bytes(installed)
  require graph.are_cheapest(plan.chains, room, in_place)
  require graph.is_cheapest_reinstall(plan.reinstall, plan.chains, room, graph.builds.size)
  claim if graph.follow(installed, free, steps, in_place) is some(player) {
    player.downloaded >= 0 and player.free + graph.installed_bytes(player.build) == room
  }

  claim if graph.follow(installed, free, steps, in_place) is some(player)
      and chain_at(plan.chains, player.build else -1) is some(rest) {
    planned_bytes(plan, installed) is some(bytes) and bytes <= player.downloaded + rest.bytes
  }

  if steps.last() is some(last) {
    no_route_is_cheaper(graph, plan, installed, free, room, steps[..steps.size - 1], in_place)
    match last {
      :full(build) => prove if graph.reinstall_bytes(plan.chains, build, room) is some(bytes) {
        plan.reinstall is some(chosen) and chosen.bytes <= bytes
      }
      :patch(number) => prove graph.is_no_shortcut(plan.chains, number, room, in_place)
    }
  }
}
