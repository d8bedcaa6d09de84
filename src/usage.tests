import random
import ./sample_games { BuildNumber, SampleGame, game }

test "a patch that only players with little space use isn't unused" {
  graph = game([100, 100, 110], [(0, 2, 30), (0, 1, 20), (1, 2, 20), (0, 2, 31), (2, 0, 1)])
  expect unused_patches(graph, 2) == [3, 4]
}

test "a patch is unused if it loses to a full download, or leads to a withdrawn build" {
  expect unused_patches(game([100, 19], [(0, 1, 20)]), 1) == [0]
  expect unused_patches(game([100, 100, 100], [(0, 1, 1), (1, 2, 1)], withdrawn: [1]), 2) == [0]
}

test "a build needs a full download if it has no patches, or if they're larger" {
  graph = game([100, 100, 100, 100], [(1, 2, 60), (2, 3, 60)])
  expect full_downloads(graph, 3) == [
    FullDownload { build: 0, reason: :no_patches },
    FullDownload { build: 1, reason: :patches_are_larger },
  ]
}

test "the report agrees with the routes of every player" (sample: SampleGame, target: BuildNumber) {
  graph = sample.graph()
  if graph.builds[target].is_withdrawn { return }  // The server refuses such a target.

  // No step of a sample game needs more than 30 bytes.
  var used = Set<Size>(), reinstalling = List<Size>()
  for installed in 0..=graph.builds.size {
    for free in 0..=30 {
      build = if installed < graph.builds.size { Size.of(installed) } else { none }
      route = graph.route(build, target, free)
      if free == 30 and route is none and build is some(number) { reinstalling.push(number) }
      for step in graph.route(build, target, free, in_place: true) else [] {
        if step is :patch(number) { used.add(number) }
      }

      for step in route else [] {
        match step {
          :patch(number) => used.add(number)
          :full(_) => if free == 30 and build is some(number) { reinstalling.push(number) }
        }
      }
    }
  }

  unused = unused_patches(graph, target)
  for number in 0..graph.patches.size { expect unused.has(number) == not used.has(number) }
  expect full_downloads(graph, target).map(found => found.build) == reinstalling
}

test "the reason for a full download is whether any patches lead to the target" (
  sample: SampleGame,
  target: BuildNumber,
) {
  graph = sample.graph()
  if graph.builds[target].is_withdrawn { return }

  var linked = Set<Size>.of([target])
  for _ in graph.builds {
    for patch in graph.patches {
      if linked.has(patch.to) and not graph.builds[patch.to].is_withdrawn { linked.add(patch.from) }
    }
  }

  for found in full_downloads(graph, target) {
    expect (found.reason is :patches_are_larger) == linked.has(found.build)
  }
}

test "with limited space, the full downloads agree with each player's route" (
  sample: SampleGame,
  target: BuildNumber,
  in_place: Bool,
) {
  graph = sample.graph()
  if graph.builds[target].is_withdrawn { return }

  unlimited = full_downloads(graph, target)
  expect full_downloads(graph, target, none, in_place) == unlimited
  for free in 0..=20 {
    var expected = List<FullDownload>()
    for build in 0..graph.builds.size {
      if graph.route(build, target, free, in_place) is some(route)
          and route.all(step => step is :patch(_)) {
        continue
      }

      expected.push(unlimited.first_where(found => found.build == build)
        else FullDownload { build, reason: :not_enough_space })
    }

    expect full_downloads(graph, target, free, in_place) == expected
  }
}

test "less space can spare a player a full download, if the patch after it no longer fits" {
  graph = game([10, 20, 200, 100], [(0, 3, 50), (1, 2, 1), (2, 3, 1)])
  expect full_downloads(graph, 3) == [FullDownload { build: 0, reason: :patches_are_larger }]
  expect full_downloads(graph, 3, 150) == [FullDownload { build: 1, reason: :not_enough_space }]
}

// A history of 60 builds and 600 patches, most of them to a later build. Ties are common.
fn long_game(seed: u64) -> Graph {
  var rng = random.new(seed)
  builds = List.filled_by(60, number => planner.Build {
    bytes: 20 + rng.below(60),
    is_withdrawn: number < 59 and rng.below(10) == 0,
    is_damaged: rng.below(10) == 0,
  })

  patches = List.filled_by(600, _ => {
    from = rng.below(60)
    planner.Patch {
      from,
      to: (from + 55 + rng.below(20)) % 60,
      bytes: 1 + rng.below(15),
      shift: Size.of(rng.below(25) - 5),
    }
  })

  Graph(builds, patches)
}

test "in a long history, deleting all of the unused patches changes nobody's route" (
  seed: u64,
  installed: [u8; 4],
) {
  set_time_limit(5m)
  graph = long_game(seed)
  unused = unused_patches(graph, 59)
  kept = List<Size>.filled_by(600, number => number).filter(number => not unused.has(number))
  pruned = Graph(graph.builds, kept.map(number => graph.patches[number]))
  expect not kept.is_empty() and not unused.is_empty()
  expect unused_patches(pruned, 59).is_empty()

  // No step needs more than 100 bytes of free space.
  for build in installed.map(number => Size.of(Int(number) % 61 - 1)) {
    for free in 0..=100 by 3 {
      for in_place in [false, true] {
        renumbered = pruned.route(build, 59, free, in_place)
          .map(route => route.map(step => match step {
            :patch(number) => planner.Step.patch(kept[number])
            :full(_) => step
          }))

        expect renumbered == graph.route(build, 59, free, in_place)
      }
    }
  }

  reinstalling = List<Size>.filled_by(60, build => build).filter(build => {
    route = graph.route(build, 59, 1_000) else return true
    route.first() is some(:full(_))
  })

  expect full_downloads(graph, 59).map(found => found.build) == reinstalling
}
