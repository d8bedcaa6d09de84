// The stored data, and the rules that every change to it follows. Each subject has a part.
part state_builds, state_patches, state_releases, state_files, state_marks, state_refusals

import error
import server/saved_state { Tx }
import server/store
import ./access { builder_role, manager_role }
import ./verifier { Flaw, Verdict }

pub type State {
  pub builds: store.Table<Text, Build, store.InMemory, BuildIndexes> = store.Table(),   // by name
  pub patches: store.Table<Text, Patch, store.InMemory, PatchIndexes> = store.Table(),  // by id
  // The files that no row holds, by name, with the time since when.
  pub loose_files: store.Table<Text, Moment> = store.Table(),
  // By the file's name. One that has never been marked or uploaded again has no row.
  pub readonly conditions: store.Table<Text, Condition> = store.Table(),
  // The builds that were released before the present one, by name.
  earlier_releases: store.Table<Text, EarlierRelease, store.InMemory, EarlierReleaseIndexes> =
    store.Table(),
  pub readonly release: Text? = none,  // the name of the build that players are sent to
  pub is_checking: Bool = false,       // whether a check of the files is running
  pub is_check_queued: Bool = false,   // whether another is to follow it
  // This counts the changes, so that a cache can tell that it's stale.
  pub readonly revision: Int = 0,
}

pub State is store.Tables

pub const database = saved_state.Database<State>.new()

pub State is saved_state.Stored {
  keeps_jobs = true

  fn add_to_change(before: State, edit after: State, edit _tx: Tx) {
    after.revision = before.revision + 1
  }

  // This runs after every change. If a rule is broken, nothing is saved.
  fn rules(before: State, after: State, edit tx: Tx) {
    State {
      builds,
      patches,
      loose_files,
      conditions,
      earlier_releases,
      release,
      is_checking,
      is_check_queued,
      revision,
    } = after

    // Players have these bytes installed, and patches were tested against them.
    builds_are_fixed = builds.all_changes(before.builds, (_, old_build, new_build) => {
      old_build is none or new_build?.file == old_build?.file
    })

    kept_builds = tx.keeps_rule("a build's file is never replaced or removed", builds_are_fixed)
    proved require kept_builds

    // An older version stored empty builds, and those stay.
    kept_contents = tx.keeps_rule(
      "a new build isn't empty",
      builds.all_new_values(before.builds, build => build.file.size, size => size > 0),
    )
    proved require kept_contents

    patches_are_sound = patches.all_changes(before.patches, (_, old_patch, new_patch) => {
      patch = new_patch else return true
      was = old_patch
        else return patch.status is :pending and builds.has(patch.from) and builds.has(patch.to)

      (was.status is :pending or patch.status == was.status)
        and (patch.from, patch.to, patch.file) == (was.from, was.to, was.file)
    })

    kept_patches = tx.keeps_rule(
      "a patch starts untested between stored builds, and only its verdict and its shift are added",
      patches_are_sound,
    )
    proved require kept_patches

    shifts_are_fixed = patches.all_changes(before.patches, (_, old_patch, new_patch) => {
      patch = new_patch else return true
      if old_patch?.shift is some(shift) { return patch.shift == shift }
      (patch.shift is not none) == (patch.status is :verified)
    })

    kept_shifts = tx.keeps_rule(
      "a patch gets a shift exactly if it's verified, and that never changes",
      shifts_are_fixed,
    )
    proved require kept_shifts

    kept_release = tx.keeps_rule(
      "the release is a stored build that isn't withdrawn",
      after.has_sound_release() or not before.has_sound_release(),
    )
    proved require kept_release

    // A release's place in the order is the revision at which it was replaced, so it joins at the
    // end.
    order_is_kept = earlier_releases.all_changes(before.earlier_releases, (name, _, new_row) => {
      earlier = new_row else return release == name or not after.is_available(name)
      before.release == name and earlier.replaced_at == before.revision
    })

    kept_order = tx.keeps_rule(
      "only the release joins the earlier ones, and one leaves only if it's released or withdrawn",
      order_is_kept,
    )
    proved require kept_order

    withdraws_release =
      before.release is some(was) and before.is_available(was) and not after.is_available(was)
    kept_way_back = tx.keeps_rule(
      "withdrawing the release makes no build the release but an earlier one",
      not withdraws_release
        or (release is none)
        or (release is some(next) and before.earlier_releases.has(next)),
    )
    proved require kept_way_back

    kept_a_release = tx.keeps_rule(
      "the release only ends when no earlier one is left",
      before.release is none or release is not none or earlier_releases.size() == 0,
    )
    proved require kept_a_release

    if not tx.skips_proof {
      proved require if before.has_sound_order() { after.has_sound_order() }
    }

    // A loose file gets removed, so a row that takes a file has to take it off that list.
    kept_files = tx.keeps_rule(
      "a new row's file isn't loose",
      builds.all_new_values(
        before.builds,
        build => build.file.name,
        name => not loose_files.has(name),
      )
        and patches.all_new_values(
          before.patches,
          patch => patch.file.name,
          name => not loose_files.has(name),
        ),
    )
    proved require kept_files

    kept_held_files = tx.keeps_rule(
      "a file that a row holds is never listed as loose",
      loose_files.all_changes(
        before.loose_files,
        (name, _, since) => since is none or not after.holds_file(name),
      ),
    )
    proved require kept_held_files

    // Those two rules look only at what changed. Together they cover every row.
    if not tx.skips_proof {
      proved require if before.keeps_its_files() { after.keeps_its_files() }
    }

    // A finding is taken to be current if it has the file's version, so none may come round again.
    kept_versions = tx.keeps_rule(
      "a stored file's condition only changes to a higher version",
      conditions.all_changes(before.conditions, (name, old_condition, new_condition) => {
        condition = new_condition else return not after.holds_file(name)
        condition.version > (old_condition?.version else 0)
      }),
    )
    proved require kept_versions

    // A cached catalog is taken to be current if it has the State's revision.
    kept_revision = tx.keeps_rule("every change has a new revision", revision > before.revision)
    proved require kept_revision

    kept_queued_check = tx.keeps_rule(
      "checking doesn't stop while another check is queued",
      is_checking or not (before.is_checking and before.is_check_queued),
    )
    proved require kept_queued_check

    adds_nothing = builds.all_changes(before.builds, (_, old_build, _) => old_build is not none)
      and patches.all_changes(before.patches, (_, old_patch, _) => old_patch is not none)

    tx.guard_rule(
      "only a build machine or a release manager uploads",
      adds_nothing or tx.role >= builder_role,
    )

    needs_no_manager = release == before.release
      and earlier_releases.all_changes(before.earlier_releases, (_, _, _) => false)
      and builds.all_old_rows(before.builds, _ => false)
      and patches.all_changes(before.patches, (id, _, _) => patches.has(id))

    tx.guard_rule(
      "only a release manager releases, withdraws, reinstates or deletes",
      needs_no_manager or tx.role >= manager_role,
    )

    adds_check =
      (is_checking and not before.is_checking) or (is_check_queued and not before.is_check_queued)
    tx.guard_rule(
      "only a release manager begins or queues a check",
      not adds_check or tx.role >= manager_role,
    )
  }
}
