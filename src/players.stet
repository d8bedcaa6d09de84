// The route that tells a player what to download.
part players_rules, players_proofs

import error
import json { Json }
import server/http { Anyone, Request }
import server/verbs { Verbs }
import ./catalog { Catalog }
import ./catalog_cache
import ./planner { Step }
import ./queries { Flag }
import ./state { Build, BuildName, State }
import ./usage

pub fn add_routes(edit router: http.Router<Text>) { router.read("GET /route", show_route) }

// `from` is any text, since an installation may be older than this server. Its size is then
// `installed_bytes`.
pub data RouteQuery is http.Query {
  from: Text?,
  to: BuildName?,
  free_bytes: Size,
  installed_bytes: Size = 0,
  in_place: Flag = :no,
}

pub type StepKind = full | patch | patch_in_place

// The first three fields after `kind` describe the download, and the next three the build that it
// makes.
pub data StepView {
  kind: StepKind,
  url: Text,
  bytes: Int,
  sha256: Text,
  build: Text,
  build_bytes: Int,
  build_sha256: Text,
  shift_bytes: Size?,  // only for a patch in place
}

StepView is Json  // Unlike its route, a step leaves out a field that's none.

pub data RouteView { from: Text?, to: Text, download_bytes: Int, steps: List<StepView> }
RouteView is Json { writes_null = true }

fn show_route(_: Anyone, request: Request, query: RouteQuery) -> RouteView {
  claim before route_view(used, asked) {
    asked == query
      and last catalog_cache.current(_) returned catalog
      and identical(used.source, catalog.source)
  }

  claim if succeeds {
    last Request.compute<RouteView>(_, _) returned reply and reply == result
  }

  catalog = catalog_cache.current(request)
  request.compute(() => {
    claim if succeeds { is_right_reply(catalog.source, query, result) }

    route_view(catalog, query)
  })
}

pub fn route_view(catalog: Catalog, query: RouteQuery) -> RouteView {
  claim if succeeds {
    is_right_reply(catalog.source, query, result)
  } else {
    has_no_route(catalog.source, query)
  }

  // These four follow from that claim. They restate it on purpose, to guard its definitions.
  claim if succeeds { makes_no_withdrawn_build(catalog.source, result) }
  claim if succeeds { has_no_marked_file(catalog.source, result) }
  claim if succeeds { is_safe_to_follow(catalog.source, query, result) }
  claim if full_download_would_do(catalog.source, query) { succeeds }

  // This one says something new, which the report relies on.
  claim if succeeds { has_only_used_patches(catalog, result) }

  target = catalog.target(query.to)
  start = start_of(catalog, query)
  proof every_route_is_weighed(catalog, query, start.build, target)
  route = catalog.graph.route(start.build, target, start.free_bytes, query.in_place.is_true)
    else fail no_route(catalog.graph.builds[target], start.installed_bytes)

  steps = route.map(step => step_view(catalog, step, query.free_bytes + start.installed_bytes))
  spec downloads = route.map(step => download_of(catalog, step))
  proof steps_are_downloads(catalog, query, start.build, route, downloads, steps)
  RouteView {
    from: if start.build is none { none } else { query.from },
    to: catalog.builds[target].key,
    download_bytes: steps.sum(step => step.bytes),
    steps,
  }
}

// Each patch in the reply is one that the report counts as used for the reply's target.
spec fn has_only_used_patches(catalog: Catalog, reply: RouteView) -> Bool {
  every target, build in catalog.builds {
    every number, patch in catalog.patches {
      if build.key == reply.to and has_patch(reply, patch.key) {
        usage.is_ever_given(catalog.graph, number, target)
      }
    }
  }
}

// A player as the planner is told of them. `build` is none unless they have a stored one.
data Start { build: Size?, installed_bytes: Size, free_bytes: Int }

fn start_of(catalog: Catalog, query: RouteQuery) -> Start {
  if query.from is some(name) and catalog.number_of(name) is some(build) {
    installed_bytes = catalog.graph.builds[build].bytes
    return Start { build, installed_bytes, free_bytes: query.free_bytes }
  }

  // Any other installation is replaced by a full download at the first step, so it's as good as
  // free.
  installed_bytes = query.installed_bytes
  Start { build: none, installed_bytes, free_bytes: query.free_bytes + installed_bytes }
}

fn no_route(target: planner.Build, installed_bytes: Int) -> error.Error {
  if target.is_damaged {
    return error.conflict(
      "that build's file is damaged, and no other route fits",
      code: "damaged_file",
    )
  }

  needed = target.bytes - installed_bytes
  error.conflict("the update needs {needed} bytes of free space", code: "not_enough_space")
}

fn step_view(catalog: Catalog, step: Step, room: Int) -> StepView {
  claim every query: RouteQuery {
    if room == disk_bytes(catalog.source, query) {
      describes(catalog.source, query, result, download_of(catalog, step))
    }
  }

  graph = catalog.graph
  (kind, folder, download, bytes, build) = match step {
    :full(build) =>
      (StepKind.full, "builds", catalog.builds[build], graph.builds[build].bytes, build)
    :patch(number) => {
      patch = graph.patches[number]
      fits_beside = graph.room_for_patch(patch, in_place: false) <= room
      how = if fits_beside { StepKind.patch } else { StepKind.patch_in_place }
      (how, "patches", catalog.patches[number], patch.bytes, patch.to)
    }
  }

  StepView {
    kind,
    url: "/{folder}/{download.key}/file",
    bytes,
    sha256: download.sha256,
    build: catalog.builds[build].key,
    build_bytes: graph.builds[build].bytes,
    build_sha256: catalog.builds[build].sha256,
    shift_bytes: if kind is :patch_in_place and step is :patch(number) {
      graph.patches[number].shift
    } else {
      none
    },
  }
}
