// Which files the rows hold. Any other is *loose*, and is listed so that it gets removed.
part of state

// `name` is its name on the disk.
pub data GameFile { name: Text, size: Size, sha256: Text }

// Whether a build or a patch has its bytes in this file.
pub fn State.holds_file(self, name: Str) -> Bool {
  @builds.count_by(it => it.file, name) > 0 or @patches.count_by(it => it.file, name) > 0
}

// Lists a file for removal, unless a row holds it.
pub fn State.let_go_of_file(edit self, name: Str, now: Moment) {
  if @holds_file(name) { return }
  @loose_files.put(name, now)
  @conditions.remove(name)
}

// No file that's listed for removal has the bytes of a build or a patch.
spec fn State.keeps_its_files(self) -> Bool {
  every key: Text {
    (if @builds.row(key) is some(build) { @loose_files.row(build.file.name) is none })
      and (if @patches.row(key) is some(patch) { @loose_files.row(patch.file.name) is none })
  }
}

pub proof fn new_state_keeps_its_files() { claim State {}.keeps_its_files() }

inline fn enforce_file_rules(before: State, after: State, edit tx: Tx) {
  // A loose file gets removed, so a row that takes a file has to take it off that list.
  kept_files = tx.keeps_rule(
    "a new row's file isn't loose",
    after.builds.all_new_values(
      before.builds,
      build => build.file.name,
      name => not after.loose_files.has(name),
    )
      and after.patches.all_new_values(
        before.patches,
        patch => patch.file.name,
        name => not after.loose_files.has(name),
      ),
  )
  proved require kept_files

  kept_held_files = tx.keeps_rule(
    "a file that a row holds is never listed as loose",
    after.loose_files.all_changes(
      before.loose_files,
      (name, _, since) => since is none or not after.holds_file(name),
    ),
  )
  proved require kept_held_files

  // Those two rules look only at what changed. Together they cover every row, which is only
  // proved. The `if` leaves out the tests that break a rule on purpose, and no route or job.
  if not tx.skips_proof {
    proved require if before.keeps_its_files() { after.keeps_its_files() }
  }
}
