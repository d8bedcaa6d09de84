// What the routes to one target have in common, over all players.
import ./planner { Graph }

const ample_room = Int.max_value()

// Returns the patches that are in no route to the target, from any build and with any free space.
//
// A patch that's too large for most players may be the only one that fits another's disk, so one
// plan isn't enough. But a plan stays the same as the room shrinks, until one of the patches that
// it uses no longer fits. So each round goes straight to that room, and leaves one more patch out.
pub fn unused_patches(graph: Graph, target: Size) -> List<Size> {
  var is_used = List.filled(graph.patches.size, false), room = ample_room
  while room >= 0 {
    plan = graph.plan(target, room)
    var room_needed = 0
    for build, chain in plan.chains {
      // Each later patch of a route is the first of some build that takes patches.
      number = chain?.first_patch else continue
      if not plan.takes_patches(build) { continue }
      is_used[number] = true
      room_needed = max(room_needed, graph.room_for_patch(graph.patches[number]))
    }

    room = room_needed - 1
  }

  var unused = List<Size>()
  for number, used in is_used {
    if not used { unused.push(number) }
  }

  unused
}

pub type Reason = no_patches | patches_are_larger
pub data FullDownload { build: Size, reason: Reason }

// Returns the builds whose route starts with a full download even when space is no limit.
pub fn full_downloads(graph: Graph, target: Size) -> List<FullDownload> {
  plan = graph.plan(target, ample_room)
  var found = List<FullDownload>()
  for build, chain in plan.chains {
    if plan.takes_patches(build) { continue }
    found.push(FullDownload {
      build,
      reason: if chain is none { :no_patches } else { :patches_are_larger },
    })
  }

  found
}
