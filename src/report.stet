// The route that shows release managers which patches they could delete, and which they lack.
import error
import json { Json }
import server/http { Request, Staff }
import server/verbs { Verbs }
import ./catalog { Catalog }
import ./catalog_cache
import ./players
import ./queries { Flag }
import ./state { BuildName }
import ./usage

pub fn add_routes(edit router: http.Router<Text>) {
  // A report may plan the routes thousands of times over.
  router.with(http.Options { time_limit: 10m }, group => group.read("GET /report", show_report))
}

// An empty `free_bytes` is `some(none)`, so that it can be refused as it is for a route.
data ReportQuery is http.Query { to: BuildName?, free_bytes: Size??, in_place: Flag = :no }

data UnusedPatch { id: Text, from: Text, to: Text, bytes: Int }
data FullDownload { build: Text, reason: Text }

data Report is Json {
  to: Text,
  unused_patches: List<UnusedPatch>,
  full_downloads: List<FullDownload>,
}

fn show_report(_: Staff<Text>, request: Request, query: ReportQuery) -> Report {
  claim before report_on(used, target, _, _) {
    last catalog_cache.current(_) returned catalog
      and identical(used.source, catalog.source)
      and used.builds.get(target)?.key == (query.to else used.source.release)
  }

  if query.free_bytes is some(none) { fail error.bad_request("free_bytes: it can't be empty") }
  catalog = catalog_cache.current(request)
  target = catalog.target(query.to)
  request.compute(
    () => report_on(catalog, target, query.free_bytes else none, query.in_place.is_true)
  )
}

fn report_on(catalog: Catalog, target: Size, free_bytes: Size?, in_place: Bool) -> Report {
  // There's a report exactly if no shift is still to come, since one could make any patch needed.
  claim succeeds == every id: Text {
    if catalog.source.patches.row(id) is some(patch) and patch.status is :verified {
      patch.shift is not none or catalog.source.has_mark(patch.file)
    }
  }

  claim if succeeds { catalog.builds.get(target)?.key == result.to }

  // No player who's sent to this target is given an unused patch, whatever their build, space and
  // launcher.
  claim if succeeds {
    every query: players.RouteQuery {
      if players.route_view(catalog, query) returns reply {
        every unused in result.unused_patches {
          reply.to != result.to or not players.has_patch(reply, unused.id)
        }
      }
    }
  }

  // It leaves out no verified patch that nobody is given.
  claim if succeeds {
    every number, patch in catalog.patches {
      usage.is_ever_given(catalog.graph, number, target)
        or any unused in result.unused_patches { unused.id == patch.key }
    }
  }

  // Each is described as it's stored, so that a manager knows what they're deleting. None is
  // marked as damaged, since that one may be needed once it's mended.
  claim if succeeds {
    every unused in result.unused_patches {
      catalog.source.patches.row(unused.id) is some(patch)
        and (unused.from, unused.to, unused.bytes) == (patch.from, patch.to, patch.file.size)
        and not catalog.source.has_mark(patch.file)
    }
  }

  if catalog.graph.patches.any(patch => patch.shift is none) {
    fail error.conflict(
      "some patches lack their shifts, so try again shortly, and run a check if this lasts",
      code: "shifts_pending",
    )
  }

  unused_patches = usage.unused_patches(catalog.graph, target).map(number => {
    patch = catalog.graph.patches[number]
    UnusedPatch {
      id: catalog.patches[number].key,
      from: catalog.builds[patch.from].key,
      to: catalog.builds[patch.to].key,
      bytes: patch.bytes,
    }
  })

  full_downloads = usage.full_downloads(catalog.graph, target, free_bytes, in_place).map(found => {
    FullDownload { build: catalog.builds[found.build].key, reason: found.reason.name }
  })

  Report { to: catalog.builds[target].key, unused_patches, full_downloads }
}
