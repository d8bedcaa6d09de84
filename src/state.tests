// Each test breaks a rule in `State.rules` on purpose. The routes never do, so nothing else would
// notice if a rule were weakened or removed.
pub fn empty_state() -> State { State {} }

fn fake_file(name: Str = "") -> GameFile { GameFile { name, size: 1, sha256: name } }

fn patch_with(status: Status) -> Patch {
  shift: Size? = if status is :verified { 10 } else { none }
  Patch { from: "a", to: "b", file: fake_file("p"), status, shift }
}

fn damage_in(state: State, name: Str) -> Finding {
  Finding { look: state.look_at(fake_file(name)), is_damaged: true }
}

// Returns whether the rules allow this edit of a State that has the builds "a" and "b", and a patch
// between them that's "new" and one that's "bad" and marked, and the loose file "upload". Two more
// patches are verified: "good" with a shift, and "old" without one.
fn is_allowed(make_edit: fn(edit State), role: Int = manager_role) -> Bool {
  var before = State {}
  for name in ["a", "b"] { before.builds.insert(name, Build { file: fake_file(name) }) }
  before.patches.insert("new", patch_with(:pending))
  before.patches.insert("bad", Patch { ..patch_with(:rejected(:bad_header)), file: fake_file("q") })
  before.patches.insert("good", Patch { ..patch_with(:verified), file: fake_file("r") })
  before.patches.insert("old", Patch { ..patch_with(:verified), file: fake_file("s"), shift: none })
  before.loose_files.insert("upload", Moment.epoch())
  before.record_finding(damage_in(before, "q"))
  is_allowed_from(before, make_edit, role)
}

fn is_allowed_from(before: State, make_edit: fn(edit State), role: Int = manager_role) -> Bool {
  var after = copy before, tx = saved_state.fake_tx("mia", Moment.epoch(), role)
  make_edit(edit after)
  saved_state.run_rules(before, after, edit tx)
  tx.broken_rule is none
}

test "a build's file is never replaced or removed" {
  expect is_allowed(state => state.builds.put("c", Build { file: fake_file("c") }))
  expect not is_allowed(state => state.builds.put("b", Build { file: fake_file("c") }))
  expect not is_allowed(state => state.builds.remove("b"))
}

test "a new build isn't empty, though one that's already stored may be" {
  empty = Build { file: GameFile { ..fake_file("z"), size: 0 } }
  expect not is_allowed(state => state.builds.put("z", empty))

  var before = State {}
  before.builds.insert("z", empty)
  expect is_allowed_from(before, state => state.withdraw("z"))
}

test "a patch starts untested, between stored builds" {
  expect is_allowed(state => state.patches.put("p", Patch("b", "a", fake_file())))
  expect not is_allowed(state => state.patches.put("p", Patch("b", "c", fake_file())))
  expect not is_allowed(state => state.patches.put("p", Patch("c", "a", fake_file())))
  expect not is_allowed(state => state.patches.put("p", Patch { ..patch_with(:verified), to: "a" }))
}

test "only a patch's verdict is added, and that's final" {
  expect is_allowed(state => state.patches.put("new", patch_with(:verified)))
  expect not is_allowed(state => state.patches.put("new", Patch("a", "b", fake_file("other"))))
  expect not is_allowed(state => state.patches.put("new", Patch("b", "a", fake_file("p"))))
  expect not is_allowed(state => _ = state.patches.update("bad", patch => patch.status = :verified))
}

test "a patch gets a shift exactly if it's verified" {
  status: Status = each(:pending, :verified, :rejected(:bad_header))
  shift: Size? = each(none, 0, 10)
  expect is_allowed(state => state.patches.put("new", Patch { ..patch_with(status), shift }))
    == ((shift is not none) == (status is :verified))
}

test "a verified patch may get the shift that it lacks, and changes in no other way" {
  id = each("old", "good")
  expect is_allowed(state => _ = state.patches.update(id, patch => patch.shift = 11))
    == (id == "old")
  expect not is_allowed(state => _ = state.patches.update("good", patch => patch.shift = none))
  expect not is_allowed(state => _ = state.patches.update(id, patch => {
    patch.shift = 10
    patch.to = "a"
  }))

  status: Status = each(:pending, :rejected(:bad_header))
  expect not is_allowed(state => _ = state.patches.update(id, patch => patch.status = status))
}

fn withdraw(edit state: State, name: Str) {
  _ = state.builds.update(name, build => build.is_withdrawn = true)
}

test "the release is a stored build that isn't withdrawn" {
  expect is_allowed(state => {
    state.release = "a"
    withdraw(edit state, "b")
  })

  expect not is_allowed(state => {
    state.release = "a"
    withdraw(edit state, "a")
  })

  expect not is_allowed(state => state.release = "c")
}

// "a", "b" and "c" were released in that order, and "d" never was.
fn with_releases() -> State {
  var state = State {}
  for name in ["a", "b", "c", "d"] { state.builds.insert(name, Build { file: fake_file(name) }) }
  state.earlier_releases.insert("a", EarlierRelease { replaced_at: 1 })
  state.earlier_releases.insert("b", EarlierRelease { replaced_at: 2 })
  state.release = "c"
  state.revision = 3
  state
}

test "only the release joins the earlier ones, at their end" {
  name = each("a", "c", "d")
  replaced_at = each(0, 3)
  expect is_allowed_from(with_releases(), state => {
    state.earlier_releases.put(name, EarlierRelease { replaced_at })
    state.release = "d"
  }) == (name == "c" and replaced_at == 3)
}

test "an earlier release leaves the order only if it's released or withdrawn" {
  var before = with_releases()
  expect is_allowed_from(before, state => state.release_build("a"))
  expect not is_allowed_from(before, state => state.earlier_releases.remove("a"))

  withdraw(edit before, "a")
  expect is_allowed_from(before, state => state.earlier_releases.remove("a"))
  expect not is_allowed_from(before, state => state.earlier_releases.remove("a"), builder_role)
}

test "withdrawing the release goes back to an earlier one, if any is left" {
  next: Text? = each("b", "d", none)
  expect is_allowed_from(with_releases(), state => {
    withdraw(edit state, "c")
    if next is some(name) { state.earlier_releases.remove(name) }
    state.release = next
  }) == (next == "b")
}

test "only a release manager releases, withdraws, reinstates or deletes" {
  expect is_allowed(state => state.patches.remove("bad"))
  expect not is_allowed(state => state.patches.remove("bad"), builder_role)
  expect not is_allowed(state => state.release = "a", builder_role)
  expect not is_allowed(state => withdraw(edit state, "a"), builder_role)
  expect is_allowed(state => state.patches.put("p", Patch("b", "a", fake_file())), builder_role)
}

test "only a build machine or a release manager uploads" {
  role = each(0, builder_role, manager_role)
  expect is_allowed(state => state.builds.put("c", Build { file: fake_file("c") }), role)
    == (role != 0)
  expect is_allowed(state => state.patches.put("p", Patch("b", "a", fake_file())), role)
    == (role != 0)

  // as the job does
  expect is_allowed(state => state.patches.put("new", patch_with(:verified)), role)
}

fn with_loose_file(edit state: State, name: Str) -> GameFile {
  state.loose_files.put(name, Moment.epoch())
  fake_file(name)
}

test "a new row's file isn't loose" {
  expect is_allowed(state => _ = with_loose_file(edit state, "c"))
  expect is_allowed(state => {
    state.builds.put("c", Build { file: fake_file("upload") })
    state.loose_files.remove("upload")
  })

  expect not is_allowed(state => state.builds.put("c", Build { file: fake_file("upload") }))
  expect not is_allowed(state => state.patches.put("p", Patch("b", "a", fake_file("upload"))))
  expect not is_allowed(state => {
    file = with_loose_file(edit state, "c")
    state.builds.put("c", Build { file })
  })

  expect not is_allowed(state => {
    file = with_loose_file(edit state, "c")
    state.patches.put("p", Patch("b", "a", file))
  })
}

test "a file that a row holds is never listed as loose" {
  expect not is_allowed(state => _ = with_loose_file(edit state, "a"))
  expect not is_allowed(state => _ = with_loose_file(edit state, "q"))
  expect is_allowed(state => {
    state.patches.remove("bad")
    _ = with_loose_file(edit state, "q")
  })
}

test "a file is let go of only once no row holds it" {
  var state = State {}
  for id in ["p", "q"] {
    state.patches.insert(id, Patch("a", id, fake_file("shared")))
  }

  for (id, is_last) in [("p", false), ("q", true)] {
    state.patches.remove(id)
    state.let_go_of_file("shared", Moment.epoch())
    expect state.loose_files.has("shared") == is_last
  }
}

test "a stored file's condition only changes to a higher version" {
  version = each(0..=2)
  expect is_allowed(state => state.conditions.put("q", Condition { is_damaged: false, version }))
    == (version == 2)
  expect not is_allowed(state => state.conditions.remove("q"))
}

test "a deleted patch's mark goes with it, and a late finding doesn't bring it back" {
  expect is_allowed(state => {
    state.patches.remove("bad")
    state.let_go_of_file("q", Moment.epoch())
    state.record_finding(damage_in(State {}, "q"))
    expect state.conditions.size() == 0
  })
}

test "a finding gives way to an upload or a mark that came after its look" {
  file = fake_file("a")
  var state = State {}
  state.builds.insert("a", Build { file })

  old_damage = damage_in(state, "a")
  state.record_renewal(file)
  state.record_finding(old_damage)
  expect not state.is_marked(file)

  was_sound = Finding { look: state.look_at(file), is_damaged: false }
  state.record_finding(damage_in(state, "a"))
  state.record_finding(was_sound)
  expect state.is_marked(file)

  state.record_finding(Finding { look: state.look_at(file), is_damaged: false })
  expect not state.is_marked(file)
}

test "only a release manager begins or queues a check" {
  role = each(0, builder_role, manager_role)
  expect is_allowed(state => state.is_checking = true, role) == (role == manager_role)
  expect is_allowed_from(State { is_checking: true }, state => state.is_check_queued = true, role)
    == (role == manager_role)
}

test "checking doesn't stop while another check is queued" {
  is_check_queued = each(false, true)
  expect is_allowed_from(State { is_checking: true, is_check_queued }, state => {
    state.is_checking = false
    state.is_check_queued = false
  }) == not is_check_queued
}
