import ./sample_games { BuildNumber, FreeBytes, SampleGame, game }

fn is_route(found: List<Step>?, steps: [Step]) -> Bool { found is some(route) and route == steps }

test "a chain of small patches beats one large patch, and a full download beats both" {
  graph = game([100, 100, 100], [(0, 2, 30), (0, 1, 10), (1, 2, 10)])
  expect is_route(graph.route(0, 2, 1_000), [:patch(1), :patch(2)])
  expect is_route(graph.route(2, 2, 0), [])
  expect is_route(game([100, 19], [(0, 1, 20)]).route(0, 1, 1_000), [:full(1)])
}

test "a player with less space gets a longer route, then a full download, and then none" {
  graph = game([100, 100, 110], [(0, 2, 30), (0, 1, 20), (1, 2, 20)])
  expect is_route(graph.route(0, 2, 140), [:patch(0)])
  expect is_route(graph.route(0, 2, 139), [:patch(1), :patch(2)])
  expect is_route(graph.route(0, 2, 130), [:patch(1), :patch(2)])
  expect is_route(graph.route(0, 2, 129), [:full(2)])
  expect is_route(graph.route(0, 2, 10), [:full(2)])
  expect graph.route(0, 2, 9) is none
}

test "a build that grows leaves less space for the next step" {
  graph = game([10, 100, 100], [(0, 1, 5), (1, 2, 5)])
  expect is_route(graph.route(0, 2, 195), [:patch(0), :patch(1)])
  expect is_route(graph.route(0, 2, 194), [:full(2)])
}

test "a new player may download a small old build and patch it" {
  graph = game([10, 100], [(0, 1, 5)])
  expect is_route(graph.route(none, 1, 115), [:full(0), :patch(0)])
  expect is_route(graph.route(none, 1, 114), [:full(1)])
}

test "a tie goes to the patch that comes nearest to the target, and then to the lowest numbers" {
  sizes: List<Size> = [100, 100, 100, 100]
  expect is_route(game(sizes, [(0, 1, 1), (1, 3, 2), (0, 2, 2), (2, 3, 1)]).route(0, 3, 1_000), [
    :patch(2),
    :patch(3),
  ])
  expect is_route(game(sizes, [(0, 2, 1), (2, 3, 1), (0, 1, 1), (1, 3, 1)]).route(0, 3, 1_000), [
    :patch(2),
    :patch(3),
  ])
  expect is_route(game(sizes, [(0, 3, 1), (0, 3, 1)]).route(0, 3, 1_000), [:patch(0)])
}

test "a route leaves a withdrawn build, but never enters one" {
  graph = game([100, 10, 100], [(0, 1, 1), (1, 2, 1), (0, 2, 50)], withdrawn: [1])
  expect is_route(graph.route(0, 2, 1_000), [:patch(2)])
  expect is_route(graph.route(1, 2, 1_000), [:patch(1)])
  expect is_route(graph.route(none, 2, 1_000), [:full(2)])
  expect graph.route(0, 1, 1_000) is none
}

test "a patch with no shift isn't applied in place" {
  expect is_route(game([100, 100], [(0, 1, 5)]).route(0, 1, 104, in_place: true), [:full(1)])
}

// The model: a player who counts their free space as a launcher would, and knows nothing of room.
data Player { build: Int?, free: Int, in_place: Bool, downloaded: Int = 0 }

// Returns none if the player can't take this step.
fn after_step(graph: Graph, player: Player, step: Step) -> Player? {
  old_bytes = player.build.map(build => graph.builds[build].bytes) else 0
  var next = player
  match step {
    :full(build) => {
      if graph.builds[build].is_damaged { return none }
      next.free += old_bytes
      next.free -= graph.builds[build].bytes
      if next.free < 0 { return none }
      next.downloaded += graph.builds[build].bytes
      next.build = build
    }
    :patch(number) => {
      patch = graph.patches[number]
      if player.build != patch.from { return none }
      new_bytes = graph.builds[patch.to].bytes
      next.free -= patch.bytes
      if next.free < new_bytes {
        longest_file = max(old_bytes + try patch.shift, new_bytes)
        if not player.in_place or next.free < longest_file - old_bytes { return none }
      }

      next.free += patch.bytes + old_bytes - new_bytes
      next.downloaded += patch.bytes
      next.build = patch.to
    }
  }

  if graph.builds[try next.build].is_withdrawn { none } else { next }
}

// Tries every sequence of steps that doesn't return to a build.
fn fewest_bytes(graph: Graph, player: Player, target: Int, visited: [Int?]) -> Int? {
  if player.build == target { return player.downloaded }
  steps = List.filled_by(graph.builds.size, i => Step.full(i))
    + List.filled_by(graph.patches.size, i => Step.patch(i))

  var totals = List<Int>()
  for step in steps {
    next = after_step(graph, player, step) else continue
    if visited.has(next.build) { continue }
    totals.push(fewest_bytes(graph, next, target, visited + [next.build]) else continue)
  }

  totals.min()
}

test "a route can be followed, and trying every other finds none smaller" (
  sample: SampleGame,
  installed: BuildNumber?,
  target: BuildNumber,
  free: FreeBytes,
  in_place: Bool,
) {
  graph = sample.graph()
  var player = Player { build: installed, free, in_place }
  fewest = fewest_bytes(graph, player, target, [player.build])
  route = graph.route(installed, target, free, in_place) else {
    expect fewest is none
    return
  }

  for step in route {
    player = after_step(graph, player, step) else panic("a step is impossible")
  }

  expect player.build == target and fewest == player.downloaded
}
