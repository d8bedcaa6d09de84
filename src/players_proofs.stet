// The planner's numbered steps and the stored files' names are two ways to say the same thing.
part of players

spec fn download_of(catalog: Catalog, step: Step) -> Download {
  match step {
    :full(number) => :full(catalog.builds.get(number)?.key else "")
    :patch(number) => :patch(catalog.patches.get(number)?.key else "")
  }
}

spec fn step_of(catalog: Catalog, download: Download) -> Step {
  match download {
    :full(name) => :full(catalog.builds.find_where(entry => entry.key == name) else 0)
    :patch(id) => :patch(catalog.patches.find_where(entry => entry.key == id) else 0)
  }
}

spec fn is_same_build(catalog: Catalog, number: Int?, name: Text?) -> Bool {
  at = number else return name is none
  catalog.builds.get(at) is some(entry) and name == entry.key
}

spec fn is_same_player(catalog: Catalog, numbered: planner.Progress, named: Player) -> Bool {
  is_same_build(catalog, numbered.build, named.build)
    and numbered.downloaded == named.downloaded
    and if named.build is some(name) {
      numbered.free == named.free and named.installed == bytes_of(catalog.source, name)
    } else {
      numbered.free == named.free + named.installed
    }
}

// The planner takes an installation that it has no number for as free space.
spec fn planned_free_bytes(query: RouteQuery, installed: Int?) -> Int {
  query.free_bytes + if installed is none { query.installed_bytes } else { 0 }
}

spec fn is_in_catalog(catalog: Catalog, step: Step) -> Bool {
  match step {
    :full(number) => number < catalog.builds.size
    :patch(number) => number < catalog.patches.size
  }
}

proof fn a_step_is_a_download(
  catalog: Catalog,
  numbered: planner.Progress,
  named: Player,
  step: Step,
  in_place: Bool,
) {
  require is_same_player(catalog, numbered, named)
  claim if catalog.graph.take_step(numbered, step, in_place) is some(next) {
    is_in_catalog(catalog, step)
      and after_download(catalog.source, named, download_of(catalog, step), in_place)
        is some(player)
      and is_same_player(catalog, next, player)
  }
}

proof fn a_download_is_a_step(
  catalog: Catalog,
  numbered: planner.Progress,
  named: Player,
  download: Download,
  in_place: Bool,
) {
  require is_same_player(catalog, numbered, named)
  claim if after_download(catalog.source, named, download, in_place) is some(player) {
    catalog.graph.take_step(numbered, step_of(catalog, download), in_place) is some(next)
      and is_same_player(catalog, next, player)
  }

  if after_download(catalog.source, named, download, in_place) is none { return }
  if download is :full(name) { prove catalog.source.builds.row(name) is not none }
}

proof fn steps_are_downloads(
  catalog: Catalog,
  query: RouteQuery,
  installed: Int?,
  steps: [Step],
  downloads: [Download],
  views: [StepView],
) {
  require is_same_build(catalog, installed, installed_build(catalog.source, query.from))
  require downloads.size == steps.size,
    every i, step in steps { downloads[i] == download_of(catalog, step) }
  require views.size == steps.size,
    every i, view in views { describes(catalog.source, query, view, downloads[i]) }
  claim if catalog.graph.follow(
    installed,
    planned_free_bytes(query, installed),
    steps,
    query.in_place.is_true,
  ) is some(numbered) {
    after_downloads(catalog.source, query, downloads) is some(named)
      and is_same_player(catalog, numbered, named)
      and named.downloaded == views.sum(view => view.bytes)
      and named.free + named.installed == disk_bytes(catalog.source, query)
      and every view in views { is_safe_to_take(catalog.source, query, view) }
  }

  if steps.last() is some(last) {
    count = steps.size - 1
    steps_are_downloads(
      catalog,
      query,
      installed,
      steps[..count],
      downloads[..count],
      views[..count],
    )
    if catalog.graph.follow(
      installed,
      planned_free_bytes(query, installed),
      steps[..count],
      query.in_place.is_true,
    ) is some(numbered)
        and after_downloads(catalog.source, query, downloads[..count]) is some(named) {
      a_step_is_a_download(catalog, numbered, named, last, query.in_place.is_true)
    }
  }
}

proof fn downloads_are_steps(
  catalog: Catalog,
  query: RouteQuery,
  installed: Int?,
  downloads: [Download],
  steps: [Step],
) {
  require is_same_build(catalog, installed, installed_build(catalog.source, query.from))
  require steps.size == downloads.size,
    every i, download in downloads { steps[i] == step_of(catalog, download) }
  claim if after_downloads(catalog.source, query, downloads) is some(named) {
    catalog.graph.follow(
      installed,
      planned_free_bytes(query, installed),
      steps,
      query.in_place.is_true,
    ) is some(numbered) and is_same_player(catalog, numbered, named)
  }

  if downloads.last() is some(last) {
    count = downloads.size - 1
    downloads_are_steps(catalog, query, installed, downloads[..count], steps[..count])
    if catalog.graph.follow(
      installed,
      planned_free_bytes(query, installed),
      steps[..count],
      query.in_place.is_true,
    ) is some(numbered)
        and after_downloads(catalog.source, query, downloads[..count]) is some(named) {
      a_download_is_a_step(catalog, numbered, named, last, query.in_place.is_true)
    }
  }
}

// Any downloads that would do are steps that the planner weighs.
proof fn every_route_is_weighed(catalog: Catalog, query: RouteQuery, installed: Int?, target: Int) {
  require is_same_build(catalog, installed, installed_build(catalog.source, query.from))
  require is_same_build(catalog, target, wanted_build(catalog.source, query))
  claim every other: List<Download> {
    if cost(catalog.source, query, other) is some(bytes) {
      catalog.graph.route_bytes(
        installed,
        target,
        planned_free_bytes(query, installed),
        other.map(download => step_of(catalog, download)),
        query.in_place.is_true,
      ) == bytes
    }
  } by {
    downloads_are_steps(
      catalog,
      query,
      installed,
      other,
      other.map(download => step_of(catalog, download)),
    )
  }
}
