// The route that tells a player what to download.
import error
import json { Json }
import server/http { Anyone, Request }
import server/verbs { Verbs }
import ./catalog { Catalog }
import ./catalog_cache
import ./planner { Step }
import ./state { BuildName }

pub fn add_routes(edit router: http.Router<Text>) { router.read("GET /route", show_route) }

// `from` is any text, since an installation may be older than this server.
data RouteQuery is http.Query { from: Text?, to: BuildName?, free_bytes: Size }

type StepKind = full | patch

// The first three fields after `kind` describe the download, and the others the build that it
// makes.
data StepView {
  kind: StepKind,
  url: Text,
  bytes: Int,
  sha256: Text,
  build: Text,
  build_bytes: Int,
  build_sha256: Text,
}

data RouteView { from: Text?, to: Text, download_bytes: Int, steps: List<StepView> }
RouteView is Json { writes_null = true }

fn show_route(_: Anyone, request: Request, query: RouteQuery) -> RouteView {
  catalog = catalog_cache.current(request)
  target = catalog.target(query.to)
  request.compute(() => route_view(catalog, query.from, target, query.free_bytes))
}

fn route_view(catalog: Catalog, from: Text?, target: Size, free_bytes: Size) -> RouteView {
  installed = if from is some(name) { catalog.number_of(name) } else { none }
  route = catalog.graph.route(installed, target, free_bytes) else {
    needed = catalog.graph.builds[target].bytes
    fail error.conflict(
      "the build needs {needed} bytes, counting those of the installed one",
      code: "not_enough_space",
    )
  }

  steps = route.map(step => step_view(catalog, step))
  RouteView {
    from: if installed is none { none } else { from },
    to: catalog.builds[target].key,
    download_bytes: steps.sum(step => step.bytes),
    steps,
  }
}

fn step_view(catalog: Catalog, step: Step) -> StepView {
  graph = catalog.graph
  (kind, folder, download, bytes, build) = match step {
    :full(build) =>
      (StepKind.full, "builds", catalog.builds[build], graph.builds[build].bytes, build)
    :patch(number) => {
      patch = graph.patches[number]
      (StepKind.patch, "patches", catalog.patches[number], patch.bytes, patch.to)
    }
  }

  StepView {
    kind,
    url: "/{folder}/{download.key}/file",
    bytes,
    sha256: download.sha256,
    build: catalog.builds[build].key,
    build_bytes: graph.builds[build].bytes,
    build_sha256: catalog.builds[build].sha256,
  }
}
