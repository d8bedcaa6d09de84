// The stored data, and the rules that every change to it follows.
import error
import server/saved_state { Tx }
import server/store
import ./access { builder_role, manager_role }
import ./verifier { Flaw, Verdict }

const name_characters = ascii_set_where(c => c.is_letter() or c.is_digit() or c is '.' | '-' | '_')

// A name goes into URLs and file names as it is, so it can't be "..", or have anything to escape.
pub type BuildName = Text
  where 1 <= it.size <= 100 and it.bytes.skip(0, name_characters) == it.size and it[0] != '.',
    "must be 1 to 100 letters, digits, dots, dashes or underscores, and not start with a dot"

// `name` is its name on the disk.
pub data GameFile { name: Text, size: Size, sha256: Text }

pub data Build { file: GameFile, is_withdrawn: Bool = false }

pub type Status = pending | verified | rejected(Flaw)

pub type Patch {
  pub readonly from: Text,
  pub readonly to: Text,
  pub readonly file: GameFile,
  pub readonly status: Status = :pending,
  pub readonly shift: Size? = none,  // An older version verified patches without one.
}
  claim @shift is none or @status is :verified

pub Patch is store.Row

pub fn Patch.new(from: Str, to: Str, file: GameFile) -> Patch { Patch { from, to, file } }

// This is the only way to verify a patch, and package.stet lets only src/verification call it.
pub fn Patch.record_test(edit self, verdict: Verdict) {
  claim (@status is :verified)
    == (old @status is :verified or (old @status is :pending and verdict is :passed(_)))

  if @status is not :pending { return }
  match verdict {
    :passed(shift) => {
      @status = :verified
      @shift = shift
    }
    :flawed(flaw) => @status = :rejected(flaw)
  }
}

pub fn Patch.lacks_shift(self) -> Bool { @status is :verified and @shift is none }

// package.stet lets only src/shifts call this.
pub fn Patch.record_shift(edit self, shift: Size) {
  require @lacks_shift()

  @shift = shift
}

// Whether a stored file is marked as damaged. `version` goes up whenever that changes, and whenever
// the file is uploaded again.
pub data Condition { is_damaged: Bool, version: Int }

// A file, and the version that it had before someone opened it.
pub type Look { pub readonly file: GameFile, pub readonly version: Int }

pub data Finding { look: Look, is_damaged: Bool }

pub data BuildIndexes { file: store.Index<Text> }

BuildIndexes is store.Indexes<Text, Build> {
  fn add_keys(edit self, _name: Text, build: Build) { @file.add(build.file.name) }
}

pub data PatchIndexes {
  contents: store.Index<(Text, Text, Text)>,
  file: store.Index<Text>,
  file_without_shift: store.Index<Text>,
}

PatchIndexes is store.Indexes<Text, Patch> {
  fn add_keys(edit self, _id: Text, patch: Patch) {
    @contents.add_unique((patch.from, patch.to, patch.file.sha256))
    @file.add(patch.file.name)
    if patch.lacks_shift() { @file_without_shift.add(patch.file.name) }
  }
}

// `replaced_at` is the State's revision when another build was released in its place.
pub data EarlierRelease { replaced_at: Int }

pub data EarlierReleaseIndexes { replaced_at: store.Index<Int> }

EarlierReleaseIndexes is store.Indexes<Text, EarlierRelease> {
  fn add_keys(edit self, _name: Text, earlier: EarlierRelease) {
    @replaced_at.add(earlier.replaced_at)
  }
}

pub type State {
  pub builds: store.Table<Text, Build, store.InMemory, BuildIndexes> = store.Table(),   // by name
  pub patches: store.Table<Text, Patch, store.InMemory, PatchIndexes> = store.Table(),  // by id
  // The files that no row holds, by name, with the time since when.
  pub loose_files: store.Table<Text, Moment> = store.Table(),
  // By the file's name. One that has never been marked or uploaded again has no row.
  pub readonly conditions: store.Table<Text, Condition> = store.Table(),
  // The builds that were released before the present one, by name.
  earlier_releases: store.Table<Text, EarlierRelease, store.InMemory, EarlierReleaseIndexes> =
    store.Table(),
  pub readonly release: Text? = none,  // the name of the build that players are sent to
  pub is_checking: Bool = false,       // whether a check of the files is running
  pub is_check_queued: Bool = false,   // whether another is to follow it
  // This counts the changes, so that a cache can tell that it's stale.
  pub readonly revision: Int = 0,
}

pub State is store.Tables

pub fn no_such_build() -> error.Error { error.not_found("no build has that name") }

pub fn withdrawn_build() -> error.Error {
  error.new(410, "that build is withdrawn", code: "withdrawn")
}

pub fn damaged_file() -> error.Error {
  error.new(410, "the stored file is damaged", code: "damaged_file")
}

// Fails unless players may have this build.
pub fn State.available_build(self, name: Str) -> Build {
  claim succeeds == (@builds.row(name)?.is_withdrawn == false)
  claim if succeeds { @builds.row(name) == result }

  build = @builds.get(name) else fail no_such_build()
  if build.is_withdrawn { fail withdrawn_build() }
  build
}

// Fails unless players may have this patch.
pub fn State.offered_patch(self, id: Str) -> Patch {
  claim succeeds
    == (@patches.row(id) is some(stored)
      and stored.status is :verified
      and @builds.row(stored.to)?.is_withdrawn == false)
  claim if succeeds { @patches.row(id) == result }

  patch = error.found(@patches.get(id))
  if patch.status is not :verified { fail error.not_found() }
  _ = @available_build(patch.to)
  patch
}

// An earlier release's place in the order, or none if this build isn't one.
spec fn State.place_of(self, name: Str) -> Int? { @earlier_releases.row(name)?.replaced_at }

// Whether this is an earlier release that isn't withdrawn.
spec fn State.can_go_back_to(self, name: Str) -> Bool {
  @place_of(name) is not none and @builds.row(name)?.is_withdrawn == false
}

// Each earlier release has a place of its own, before the one that the release would get.
spec fn State.has_sound_order(self) -> Bool {
  every name: Text {
    if @place_of(name) is some(place) {
      @release != name
        and @release is not none
        and place < @revision
        and every other: Text { other == name or @place_of(other) != place }
    }
  }
}

// This covers data from before the order was kept, as well as a new server's.
pub proof fn empty_order_is_sound(state: State) {
  claim if every name: Text { state.place_of(name) is none } { state.has_sound_order() }
}

// Fails unless players may have this build. Only `PUT /release` may call this, as main.stet claims.
pub fn State.release_build(edit self, name: Str) {
  claim succeeds == (@builds.row(name)?.is_withdrawn == false)

  // The release that it replaces becomes the latest earlier one, and the rest keep their places.
  claim if succeeds {
    @release == name and @place_of(name) is none and every other: Text {
      if other != name {
        @place_of(other)
          == if old @release == other { @revision } else { (old self).place_of(other) }
      }
    }
  }

  _ = @available_build(name)
  if @release is some(replaced) {
    @earlier_releases.put(replaced, EarlierRelease { replaced_at: @revision })
  }

  @earlier_releases.remove(name)
  @release = name
}

// If this is the release, the one before takes its place in the same change.
pub fn State.withdraw(edit self, name: Str) {
  claim succeeds == ((old @builds).row(name) is not none)
  claim if succeeds { @builds.row(name)?.is_withdrawn == true }
  claim @builds.differs_only_at(old @builds, name)
  claim if old @release != name {
    @release == old @release and identical(@earlier_releases, old @earlier_releases)
  }

  // Nothing joins the order, or moves in it.
  claim every other: Text {
    @place_of(other) is none or @place_of(other) == (old self).place_of(other)
  }

  // Players keep a release if there's one to go back to, and never get a build that wasn't one.
  claim every other: Text {
    if (old self).can_go_back_to(other) and other != name and old @release is not none {
      @release is not none
    }
  }

  claim if @release != old @release and @release is some(next) { (old self).can_go_back_to(next) }

  // It's the latest of those. What came before it keeps its place, and what came after has left.
  claim if @release != old @release
      and @release is some(next)
      and (old self).place_of(next) is some(reached) {
    @place_of(next) is none and every other: Text {
      if (old self).place_of(other) is some(place) {
        (if place < reached { @place_of(other) == place })
          and (if place > reached {
            @place_of(other) is none and @builds.row(other)?.is_withdrawn != false
          })
      }
    }
  }

  if not @builds.update(name, build => build.is_withdrawn = true) { fail error.not_found() }
  if @release == name { @go_back() }
}

// Releases the latest earlier release that isn't withdrawn, and forgets any that it passes over.
fn State.go_back(edit self) {
  @release = none
  latest_first = @earlier_releases.all_by(it => it.replaced_at).reversed().keys()
  for done, name in latest_first {
    invariant every i in 0..done { not @is_available(latest_first[i]) }
    invariant every other: Text {
      @earlier_releases.row(other)
        == if latest_first[..done].has(other) { none } else { (old @earlier_releases).row(other) }
    }

    @earlier_releases.remove(name)
    if @is_available(name) {
      @release = name
      return
    }
  }
}

// Whether a build or a patch has its bytes in this file.
pub fn State.holds_file(self, name: Str) -> Bool {
  @builds.count_by(it => it.file, name) > 0 or @patches.count_by(it => it.file, name) > 0
}

// Lists a file for removal, unless a row holds it.
pub fn State.let_go_of_file(edit self, name: Str, now: Moment) {
  if @holds_file(name) { return }
  @loose_files.put(name, now)
  @conditions.remove(name)
}

pub spec fn State.has_mark(self, file: GameFile) -> Bool {
  @conditions.row(file.name) is some(condition) and condition.is_damaged
}

pub fn State.is_marked(self, file: GameFile) -> Bool {
  claim result == @has_mark(file)

  @conditions.get(file.name)?.is_damaged else false
}

fn State.version_of(self, file: GameFile) -> Int { @conditions.get(file.name)?.version else 0 }

pub fn State.look_at(self, file: GameFile) -> Look {
  claim result.file == file and result.version == @version_of(file)

  Look { file, version: @version_of(file) }
}

// Fails if the file is marked.
pub fn State.look_for_download(self, file: GameFile) -> Look {
  if @is_marked(file) { fail damaged_file() }
  @look_at(file)
}

// Marks a file or clears its mark, unless something newer is known of it.
pub fn State.record_finding(edit self, finding: Finding) {
  // What was found in an old copy says nothing about the one that has replaced it.
  claim if finding.look.version < (old self).version_of(finding.look.file) {
    identical(self, old self)
  }

  claim if finding.look.version == (old self).version_of(finding.look.file)
      and (old self).holds_file(finding.look.file.name) {
    @has_mark(finding.look.file) == finding.is_damaged
  }

  claim @conditions.differs_only_at(old @conditions, finding.look.file.name)

  file = finding.look.file
  if finding.look.version == @version_of(file) and finding.is_damaged != @is_marked(file) {
    @set_condition(file, finding.is_damaged)
  }
}

// Call this once a new copy has taken the file's place.
pub fn State.record_renewal(edit self, file: GameFile) {
  // It has no mark, and every look that has begun is out of date.
  claim if (old self).holds_file(file.name) {
    not @has_mark(file) and @version_of(file) > (old self).version_of(file)
  }

  claim @conditions.differs_only_at(old @conditions, file.name)

  @set_condition(file, is_damaged: false)
}

fn State.set_condition(edit self, file: GameFile, is_damaged: Bool) {
  if not @holds_file(file.name) { return }  // Its patch has been deleted.
  @conditions.put(file.name, Condition { is_damaged, version: @version_of(file) + 1 })
}

// No file that's listed for removal has the bytes of a build or a patch.
spec fn State.keeps_its_files(self) -> Bool {
  every key: Text {
    (if @builds.row(key) is some(build) { @loose_files.row(build.file.name) is none })
      and (if @patches.row(key) is some(patch) { @loose_files.row(patch.file.name) is none })
  }
}

pub proof fn new_state_keeps_its_files() { claim State {}.keeps_its_files() }

fn State.is_available(self, name: Str) -> Bool { @builds.get(name)?.is_withdrawn == false }

fn State.has_sound_release(self) -> Bool { @is_available(@release else return true) }

pub const database = saved_state.Database<State>.new()

pub State is saved_state.Stored {
  keeps_jobs = true

  fn add_to_change(before: State, edit after: State, edit _tx: Tx) {
    after.revision = before.revision + 1
  }

  // This runs after every change. If a rule is broken, nothing is saved.
  fn rules(before: State, after: State, edit tx: Tx) {
    State {
      builds,
      patches,
      loose_files,
      conditions,
      earlier_releases,
      release,
      is_checking,
      is_check_queued,
      revision,
    } = after

    // Players have these bytes installed, and patches were tested against them.
    builds_are_fixed = builds.all_changes(before.builds, (_, old_build, new_build) => {
      old_build is none or new_build?.file == old_build?.file
    })

    kept_builds = tx.keeps_rule("a build's file is never replaced or removed", builds_are_fixed)
    proved require kept_builds

    // An older version stored empty builds, and those stay.
    kept_contents = tx.keeps_rule(
      "a new build isn't empty",
      builds.all_new_values(before.builds, build => build.file.size, size => size > 0),
    )
    proved require kept_contents

    patches_are_sound = patches.all_changes(before.patches, (_, old_patch, new_patch) => {
      patch = new_patch else return true
      was = old_patch
        else return patch.status is :pending and builds.has(patch.from) and builds.has(patch.to)

      (was.status is :pending or patch.status == was.status)
        and (patch.from, patch.to, patch.file) == (was.from, was.to, was.file)
    })

    kept_patches = tx.keeps_rule(
      "a patch starts untested between stored builds, and only its verdict and its shift are added",
      patches_are_sound,
    )
    proved require kept_patches

    shifts_are_fixed = patches.all_changes(before.patches, (_, old_patch, new_patch) => {
      patch = new_patch else return true
      if old_patch?.shift is some(shift) { return patch.shift == shift }
      (patch.shift is not none) == (patch.status is :verified)
    })

    kept_shifts = tx.keeps_rule(
      "a patch gets a shift exactly if it's verified, and that never changes",
      shifts_are_fixed,
    )
    proved require kept_shifts

    kept_release = tx.keeps_rule(
      "the release is a stored build that isn't withdrawn",
      after.has_sound_release() or not before.has_sound_release(),
    )
    proved require kept_release

    // A release's place in the order is the revision at which it was replaced, so it joins at the
    // end.
    order_is_kept = earlier_releases.all_changes(before.earlier_releases, (name, _, new_row) => {
      earlier = new_row else return release == name or not after.is_available(name)
      before.release == name and earlier.replaced_at == before.revision
    })

    kept_order = tx.keeps_rule(
      "only the release joins the earlier ones, and one leaves only if it's released or withdrawn",
      order_is_kept,
    )
    proved require kept_order

    withdraws_release =
      before.release is some(was) and before.is_available(was) and not after.is_available(was)
    kept_way_back = tx.keeps_rule(
      "withdrawing the release makes no build the release but an earlier one",
      not withdraws_release
        or (release is none)
        or (release is some(next) and before.earlier_releases.has(next)),
    )
    proved require kept_way_back

    kept_a_release = tx.keeps_rule(
      "the release only ends when no earlier one is left",
      before.release is none or release is not none or earlier_releases.size() == 0,
    )
    proved require kept_a_release

    if not tx.skips_proof {
      proved require if before.has_sound_order() { after.has_sound_order() }
    }

    // A loose file gets removed, so a row that takes a file has to take it off that list.
    kept_files = tx.keeps_rule(
      "a new row's file isn't loose",
      builds.all_new_values(
        before.builds,
        build => build.file.name,
        name => not loose_files.has(name),
      )
        and patches.all_new_values(
          before.patches,
          patch => patch.file.name,
          name => not loose_files.has(name),
        ),
    )
    proved require kept_files

    kept_held_files = tx.keeps_rule(
      "a file that a row holds is never listed as loose",
      loose_files.all_changes(
        before.loose_files,
        (name, _, since) => since is none or not after.holds_file(name),
      ),
    )
    proved require kept_held_files

    // Those two rules look only at what changed. Together they cover every row.
    if not tx.skips_proof {
      proved require if before.keeps_its_files() { after.keeps_its_files() }
    }

    // A finding is taken to be current if it has the file's version, so none may come round again.
    kept_versions = tx.keeps_rule(
      "a stored file's condition only changes to a higher version",
      conditions.all_changes(before.conditions, (name, old_condition, new_condition) => {
        condition = new_condition else return not after.holds_file(name)
        condition.version > (old_condition?.version else 0)
      }),
    )
    proved require kept_versions

    // A cached catalog is taken to be current if it has the State's revision.
    kept_revision = tx.keeps_rule("every change has a new revision", revision > before.revision)
    proved require kept_revision

    kept_queued_check = tx.keeps_rule(
      "checking doesn't stop while another check is queued",
      is_checking or not (before.is_checking and before.is_check_queued),
    )
    proved require kept_queued_check

    adds_nothing = builds.all_changes(before.builds, (_, old_build, _) => old_build is not none)
      and patches.all_changes(before.patches, (_, old_patch, _) => old_patch is not none)

    tx.guard_rule(
      "only a build machine or a release manager uploads",
      adds_nothing or tx.role >= builder_role,
    )

    needs_no_manager = release == before.release
      and earlier_releases.all_changes(before.earlier_releases, (_, _, _) => false)
      and builds.all_old_rows(before.builds, _ => false)
      and patches.all_changes(before.patches, (id, _, _) => patches.has(id))

    tx.guard_rule(
      "only a release manager releases, withdraws, reinstates or deletes",
      needs_no_manager or tx.role >= manager_role,
    )

    adds_check =
      (is_checking and not before.is_checking) or (is_check_queued and not before.is_check_queued)
    tx.guard_rule(
      "only a release manager begins or queues a check",
      not adds_check or tx.role >= manager_role,
    )
  }
}
