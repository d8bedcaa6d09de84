// The route that tells a player what to download.
part players_rules, players_proofs

import error
import json { Json }
import server/http { Anyone, Request }
import server/verbs { Verbs }
import ./catalog { Catalog }
import ./catalog_cache
import ./planner { Step }
import ./queries { Flag }
import ./state { Build, BuildName, State }
import ./usage

pub fn add_routes(edit router: http.Router<Text>) { router.read("GET /route", show_route) }

// `from` is any text, since an installation may be older than this server. Its size is then
// `installed_bytes`.
pub data RouteQuery is http.Query {
  from: Text?,
  to: BuildName?,
  free_bytes: Size,
  installed_bytes: Size = 0,
  in_place: Flag = :no,
}

pub type StepKind = full | patch | patch_in_place

// The first three fields after `kind` describe the download, and the next three the build that it
// makes.
pub data StepView {
  kind: StepKind,
  url: Text,
  bytes: Int,
  sha256: Text,
  build: Text,
  build_bytes: Int,
  build_sha256: Text,
  shift_bytes: Size?,  // only for a patch in place
}

StepView is Json  // Unlike its route, a step leaves out a field that's none.

pub data RouteView { from: Text?, to: Text, download_bytes: Int, steps: List<StepView> }
RouteView is Json { writes_null = true }

fn show_route(_: Anyone, request: Request, query: RouteQuery) -> RouteView {
  claim before route_view(used, asked) {
    asked == query
      and last catalog_cache.current(_) returned catalog
      and identical(used.source, catalog.source)
  }

  claim if succeeds {
    last Request.compute<RouteView>(_, _) returned reply and reply == result
  }

  catalog = catalog_cache.current(request)
  request.compute(() => {
    claim if succeeds { is_right_reply(catalog.source, query, result) }

    route_view(catalog, query)
  })
}

pub fn route_view(catalog: Catalog, query: RouteQuery) -> RouteView {
  claim if succeeds {
    is_right_reply(catalog.source, query, result)
  } else {
    has_no_route(catalog.source, query)
  }

  // Nobody is left with a withdrawn build, even on the way, or is turned away though a sound game
  // would fit in place of their installation.
  claim if succeeds {
    every step in result.steps {
      build_named(catalog.source, step.build)?.is_withdrawn == false
    }
  }

  claim if wanted_build(catalog.source, query) is some(name)
      and build_named(catalog.source, name) is some(build)
      and not build.is_withdrawn
      and not catalog.source.has_mark(build.file)
      and build.file.size <= query.free_bytes + installation_bytes(catalog.source, query) {
    succeeds
  }

  // Nobody is sent to a file that's marked as damaged.
  claim if succeeds {
    every step in result.steps { has_unmarked_file(catalog.source, step) }
  }

  // Nobody runs out of disk during a step, or is told to patch in place unless they said they can.
  claim if succeeds {
    every step in result.steps { is_safe_to_take(catalog.source, query, step) }
  }

  // The report relies on this.
  claim if succeeds {
    every target, build in catalog.builds {
      every number, patch in catalog.patches {
        if build.key == result.to and has_patch(result, patch.key) {
          usage.is_ever_given(catalog.graph, number, target)
        }
      }
    }
  }

  target = catalog.target(query.to)
  installed = if query.from is some(name) { catalog.number_of(name) } else { none }

  // Any other installation is replaced by a full download at the first step, so it's as good as
  // free.
  free_bytes = query.free_bytes + if installed is none { query.installed_bytes } else { 0 }

  // Any downloads that would do are steps that the planner has weighed.
  prove every other: List<Download> {
    if cost(catalog.source, query, other) is some(bytes) {
      catalog.graph.route_bytes(
        installed,
        target,
        free_bytes,
        other.map(download => step_of(catalog, download)),
        query.in_place.is_true,
      ) == bytes
    }
  } by {
    downloads_are_steps(
      catalog,
      query,
      installed,
      other,
      other.map(download => step_of(catalog, download)),
    )
  }

  builds = catalog.graph.builds
  replaced = if installed is some(build) { builds[build].bytes } else { query.installed_bytes }
  route = catalog.graph.route(installed, target, free_bytes, query.in_place.is_true) else {
    if builds[target].is_damaged {
      fail error.conflict(
        "that build's file is damaged, and no other route fits",
        code: "damaged_file",
      )
    }

    needed = builds[target].bytes - replaced
    fail error.conflict("the update needs {needed} bytes of free space", code: "not_enough_space")
  }

  steps = route.map(step => step_view(catalog, step, query.free_bytes + replaced))
  spec downloads = route.map(step => download_of(catalog, step))
  proof steps_are_downloads(catalog, query, installed, route, downloads, steps)
  RouteView {
    from: if installed is none { none } else { query.from },
    to: catalog.builds[target].key,
    download_bytes: steps.sum(step => step.bytes),
    steps,
  }
}

fn step_view(catalog: Catalog, step: Step, room: Int) -> StepView {
  claim every query: RouteQuery {
    if room == disk_bytes(catalog.source, query) {
      describes(catalog.source, query, result, download_of(catalog, step))
    }
  }

  graph = catalog.graph
  (kind, folder, download, bytes, build) = match step {
    :full(build) =>
      (StepKind.full, "builds", catalog.builds[build], graph.builds[build].bytes, build)
    :patch(number) => {
      patch = graph.patches[number]
      fits_beside = graph.room_for_patch(patch, in_place: false) <= room
      how = if fits_beside { StepKind.patch } else { StepKind.patch_in_place }
      (how, "patches", catalog.patches[number], patch.bytes, patch.to)
    }
  }

  StepView {
    kind,
    url: "/{folder}/{download.key}/file",
    bytes,
    sha256: download.sha256,
    build: catalog.builds[build].key,
    build_bytes: graph.builds[build].bytes,
    build_sha256: catalog.builds[build].sha256,
    shift_bytes: if kind is :patch_in_place and step is :patch(number) {
      graph.patches[number].shift
    } else {
      none
    },
  }
}
