// The stored data, and the rules that every change to it follows. Each subject has a part, which
// ends with its rules.
part state_builds, state_patches, state_releases, state_files, state_marks, state_refusals

import error
import server/saved_state { Tx }
import server/store
import ./access { builder_role, manager_role }
import ./verifier { Flaw, Verdict }

pub type State {
  pub builds: store.Table<Text, Build, store.InMemory, BuildIndexes> = store.Table(),   // by name
  pub patches: store.Table<Text, Patch, store.InMemory, PatchIndexes> = store.Table(),  // by id
  // The files that no row holds, by name, with the time since when.
  pub loose_files: store.Table<Text, Moment> = store.Table(),
  // By the file's name. One that has never been marked or uploaded again has no row.
  pub readonly conditions: store.Table<Text, Condition> = store.Table(),
  // The builds that were released before the present one, by name.
  earlier_releases: store.Table<Text, EarlierRelease, store.InMemory, EarlierReleaseIndexes> =
    store.Table(),
  pub readonly release: Text? = none,  // the name of the build that players are sent to
  pub is_checking: Bool = false,       // whether a check of the files is running
  pub is_check_queued: Bool = false,   // whether another is to follow it
  // This counts the changes, so that a cache can tell that it's stale.
  pub readonly revision: Int = 0,
}

pub State is store.Tables

pub const database = saved_state.Database<State>.new()

pub State is saved_state.Stored {
  keeps_jobs = true

  fn add_to_change(before: State, edit after: State, edit _tx: Tx) {
    after.revision = before.revision + 1
  }

  // This runs after every change. If a rule is broken, nothing is saved.
  fn rules(before: State, after: State, edit tx: Tx) {
    // Every field is named, so that whoever adds one is sent here to decide on its rules.
    State {
      builds: _,
      patches: _,
      loose_files: _,
      conditions: _,
      earlier_releases: _,
      release: _,
      is_checking: _,
      is_check_queued: _,
      revision,
    } = after

    enforce_build_rules(before, after, edit tx)
    enforce_patch_rules(before, after, edit tx)
    enforce_release_rules(before, after, edit tx)
    enforce_file_rules(before, after, edit tx)
    enforce_mark_rules(before, after, edit tx)
    enforce_roles(before, after, edit tx)

    // A cached catalog is taken to be current if it has the State's revision.
    kept_revision = tx.keeps_rule("every change has a new revision", revision > before.revision)
    proved require kept_revision
  }
}

// Who may make a change. These rules are checked on every change, and aren't proved.
inline fn enforce_roles(before: State, after: State, edit tx: Tx) {
  adds_nothing = after.builds.all_changes(before.builds, (_, old_build, _) => old_build is not none)
    and after.patches.all_changes(before.patches, (_, old_patch, _) => old_patch is not none)

  tx.guard_rule(
    "only a build machine or a release manager uploads",
    adds_nothing or tx.role >= builder_role,
  )

  needs_no_manager = after.release == before.release
    and after.earlier_releases.all_changes(before.earlier_releases, (_, _, _) => false)
    and after.builds.all_old_rows(before.builds, _ => false)
    and after.patches.all_changes(before.patches, (id, _, _) => after.patches.has(id))

  tx.guard_rule(
    "only a release manager releases, withdraws, reinstates or deletes",
    needs_no_manager or tx.role >= manager_role,
  )

  adds_check = (after.is_checking and not before.is_checking)
    or (after.is_check_queued and not before.is_check_queued)
  tx.guard_rule(
    "only a release manager begins or queues a check",
    not adds_check or tx.role >= manager_role,
  )
}
