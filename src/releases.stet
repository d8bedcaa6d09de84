// The routes by which release managers choose the build that players get, and withdraw bad ones.
import json { Json }
import server/http { Anyone, Request, Response, Staff }
import server/verbs { Verbs }
import ./state { database, BuildName, State }

pub fn add_routes(edit router: http.Router<Text>) {
  router.read("GET /release", show)
  router.write("PUT /release", set_release)
  router.write("PUT /builds/:name/withdrawal", add_withdrawal)
  router.write("DELETE /builds/:name/withdrawal", remove_withdrawal)
}

data Release { build: Text? }
Release is Json { writes_null = true }

fn show(_: Anyone) -> Release { Release { build: database.state().release } }

data NewRelease is Json { build: BuildName }

fn set_release(caller: Staff<Text>, request: Request, new: NewRelease) -> Response {
  claim before State.release_build(_, name) { name == new.build }

  database.write(request, caller, (state, _) => {
    state.release_build(new.build)
    http.json_of(200, Release { build: new.build })
  })
}

// A bad build has to be stopped at once, so this works even if it leaves no release.
fn add_withdrawal(caller: Staff<Text>, request: Request, name: BuildName) -> Response {
  database.write(request, caller, (state, tx) => {
    tx.allow_when_full()
    state.withdraw(name)
    http.empty(204)
  })
}

fn remove_withdrawal(caller: Staff<Text>, request: Request, name: BuildName) -> Response {
  database.write(request, caller, (state, _) => {
    state.reinstate(name)
    http.empty(204)
  })
}
