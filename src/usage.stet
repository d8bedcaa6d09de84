// What the routes to one target have in common, over all players.
import ./planner { Graph, Plan }

const ample_room = Int.max_value()

spec fn is_given_in_some_room(graph: Graph, number: Int, target: Int, in_place: Bool) -> Bool {
  any room: Int { room >= 0 and graph.is_given(number, target, room, in_place) }
}

pub spec fn is_ever_given(graph: Graph, number: Int, target: Int) -> Bool {
  is_given_in_some_room(graph, number, target, in_place: false)
    or is_given_in_some_room(graph, number, target, in_place: true)
}

// Returns the patches that are in no route to the target, from any build, with any free space and
// for either kind of launcher.
pub fn unused_patches(graph: Graph, target: Size) -> List<Size> {
  claim every number in result {
    number < graph.patches.size and not is_ever_given(graph, number, target)
  }

  claim every number in 0..graph.patches.size {
    result.has(number) or is_ever_given(graph, number, target)
  }

  is_used = used_patches(graph, target, in_place: false)
  is_used_in_place = used_patches(graph, target, in_place: true)
  var unused = List<Size>()
  for number, used in is_used {
    if not used and not is_used_in_place[number] { unused.push(number) }
  }

  unused
}

// Says of each patch whether this kind of launcher is ever given it.
//
// A patch that's too large for most players may be the only one that fits another's disk, so one
// plan isn't enough. But a plan stays the same as the room shrinks, until one of the patches that
// it uses no longer fits. So each round goes straight to that room, and leaves one more patch out.
fn used_patches(graph: Graph, target: Size, in_place: Bool) -> List<Bool> {
  claim result.size == graph.patches.size
  claim every number, used in result {
    used == is_given_in_some_room(graph, number, target, in_place)
  }

  var is_used = List.filled(graph.patches.size, false), room = ample_room
  while room >= 0 {
    // The marks are right for every room that's larger than this one.
    invariant is_used.size == graph.patches.size
    invariant every number, used in is_used {
      if used { is_given_in_some_room(graph, number, target, in_place) }
    }

    invariant every number in 0..is_used.size, larger: Int {
      if larger > room and graph.is_given(number, target, larger, in_place) { is_used[number] }
    }

    plan = graph.plan(target, room, in_place)
    room_needed = mark_given(graph, plan, in_place, edit is_used)

    prove every number in 0..is_used.size, less: Int {
      if room_needed <= less <= room and graph.is_given(number, target, less, in_place) {
        is_used[number]
      }
    } by {
      planner.plan_covers(graph, target, plan, room, less, number, in_place)
    }

    room = room_needed - 1
  }

  is_used
}

// Marks the patches that this plan gives to someone, and returns the least room in which all fit.
fn mark_given(graph: Graph, plan: Plan, in_place: Bool, edit is_used: [Bool]) -> Int {
  proved require is_used.size == graph.patches.size and every build, chain in plan.chains {
    if chain?.first_patch is some(number) { graph.patches.get(number)?.from == build }
  }

  claim every number, used in is_used {
    used == ((old is_used)[number] or graph.gives(plan, number))
  }

  claim result >= 0 and graph.still_fits(plan, result, in_place)

  var room_needed = 0
  for build, chain in plan.chains {
    // Each later patch of a route is the first of some build that takes patches.
    number = chain?.first_patch else continue
    if not plan.takes_patches(build) { continue }
    is_used[number] = true
    room_needed = max(room_needed, graph.room_for_patch(graph.patches[number], in_place))
  }

  room_needed
}

pub type Reason = no_patches | patches_are_larger | not_enough_space
pub data FullDownload { build: Size, reason: Reason }

// Returns the builds whose players get a full download or no route. With no `free_bytes`, space is
// no limit.
pub fn full_downloads(
  graph: Graph,
  target: Size,
  free_bytes: Size? = none,
  in_place: Bool = false,
) -> List<FullDownload> {
  ample = graph.plan(target, ample_room, in_place)
  takes_patches = if free_bytes is some(free) {
    who_takes_patches(graph, target, free, in_place)
  } else {
    List.filled_by(graph.builds.size, build => ample.takes_patches(build))
  }

  var found = List<FullDownload>()
  for build, chain in ample.chains {
    if takes_patches[build] { continue }
    reason: Reason = if ample.takes_patches(build) {
      :not_enough_space
    } else if chain is none {
      :no_patches
    } else {
      :patches_are_larger
    }

    found.push(FullDownload { build, reason })
  }

  found
}

// Says of each build whether a player with this free space does without a full download. Their
// room depends on their build's size, so each size has its own plan.
fn who_takes_patches(graph: Graph, target: Size, free_bytes: Size, in_place: Bool) -> List<Bool> {
  numbers = List<Size>.filled_by(graph.builds.size, build => build)
  var takes_patches = List.filled(graph.builds.size, false)
  for bytes, builds in numbers.group_by(build => graph.builds[build].bytes) {
    plan = graph.plan(target, free_bytes + bytes, in_place)
    for build in builds { takes_patches[build] = plan.takes_patches(build) }
  }

  takes_patches
}
