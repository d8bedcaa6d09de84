// The stored patches.
part of state

pub type Status = pending | verified | rejected(Flaw)

pub type Patch {
  pub readonly from: Text,
  pub readonly to: Text,
  pub readonly file: GameFile,
  pub readonly status: Status = :pending,
  pub readonly shift: Size? = none,  // An older version verified patches without one.
}
  claim @shift is none or @status is :verified

pub Patch is store.Row

pub fn Patch.new(from: Str, to: Str, file: GameFile) -> Patch { Patch { from, to, file } }

// This is the only way to verify a patch, and package.stet lets only src/verification call it.
pub fn Patch.record_test(edit self, verdict: Verdict) {
  claim (@status is :verified)
    == (old @status is :verified or (old @status is :pending and verdict is :passed(_)))

  if @status is not :pending { return }
  match verdict {
    :passed(shift) => {
      @status = :verified
      @shift = shift
    }
    :flawed(flaw) => @status = :rejected(flaw)
  }
}

pub fn Patch.lacks_shift(self) -> Bool { @status is :verified and @shift is none }

// package.stet lets only src/shifts call this.
pub fn Patch.record_shift(edit self, shift: Size) {
  require @lacks_shift()

  @shift = shift
}

pub data PatchIndexes {
  contents: store.Index<(Text, Text, Text)>,
  file: store.Index<Text>,
  file_without_shift: store.Index<Text>,
}

PatchIndexes is store.Indexes<Text, Patch> {
  fn add_keys(edit self, _id: Text, patch: Patch) {
    @contents.add_unique((patch.from, patch.to, patch.file.sha256))
    @file.add(patch.file.name)
    if patch.lacks_shift() { @file_without_shift.add(patch.file.name) }
  }
}

inline fn enforce_patch_rules(before: State, after: State, edit tx: Tx) {
  patches_are_sound = after.patches.all_changes(before.patches, (_, old_patch, new_patch) => {
    patch = new_patch else return true
    was = old_patch
      else return patch.status is :pending
        and after.builds.has(patch.from)
        and after.builds.has(patch.to)

    (was.status is :pending or patch.status == was.status)
      and (patch.from, patch.to, patch.file) == (was.from, was.to, was.file)
  })

  kept_patches = tx.keeps_rule(
    "a patch starts untested between stored builds, and only its verdict and its shift are added",
    patches_are_sound,
  )
  proved require kept_patches

  shifts_are_fixed = after.patches.all_changes(before.patches, (_, old_patch, new_patch) => {
    patch = new_patch else return true
    if old_patch?.shift is some(shift) { return patch.shift == shift }
    (patch.shift is not none) == (patch.status is :verified)
  })

  kept_shifts = tx.keeps_rule(
    "a patch gets a shift exactly if it's verified, and that never changes",
    shifts_are_fixed,
  )
  proved require kept_shifts
}
