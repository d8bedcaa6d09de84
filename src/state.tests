// Each test breaks a rule in `State.rules` on purpose. The routes never do, so nothing else would
// notice if a rule were weakened or removed.
import server/attachments { fake_file }

// Returns whether the rules allow this edit of a State that has the builds "a" and "b".
fn is_allowed(make_edit: fn(edit State)) -> Bool {
  var before = State {}
  for name in ["a", "b"] { before.builds.insert(name, Build { file: fake_file(name) }) }
  var after = copy before, tx = saved_state.fake_tx("mia", Moment.epoch())
  make_edit(edit after)
  saved_state.run_rules(before, after, edit tx)
  tx.broken_rule is none
}

test "a build's file is never replaced or removed" {
  expect is_allowed(state => state.builds.put("c", Build { file: fake_file("c") }))
  expect not is_allowed(state => state.builds.put("b", Build { file: fake_file("c") }))
  expect not is_allowed(state => state.builds.remove("b"))
}
