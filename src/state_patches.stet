// The stored patches.
part of state

pub type Status = pending | verified | rejected(Flaw)

pub type Patch {
  pub readonly from: Text,
  pub readonly to: Text,
  pub readonly file: GameFile,
  pub readonly status: Status = :pending,
  pub readonly shift: Size? = none,  // An older version verified patches without one.
}
  claim @shift is none or @status is :verified

pub Patch is store.Row

pub fn Patch.new(from: Str, to: Str, file: GameFile) -> Patch { Patch { from, to, file } }

// This is the only way to verify a patch, and package.stet lets only src/verification call it.
pub fn Patch.record_test(edit self, verdict: Verdict) {
  claim (@status is :verified)
    == (old @status is :verified or (old @status is :pending and verdict is :passed(_)))

  if @status is not :pending { return }
  match verdict {
    :passed(shift) => {
      @status = :verified
      @shift = shift
    }
    :flawed(flaw) => @status = :rejected(flaw)
  }
}

pub fn Patch.lacks_shift(self) -> Bool { @status is :verified and @shift is none }

// package.stet lets only src/shifts call this.
pub fn Patch.record_shift(edit self, shift: Size) {
  require @lacks_shift()

  @shift = shift
}

pub data PatchIndexes {
  contents: store.Index<(Text, Text, Text)>,
  file: store.Index<Text>,
  file_without_shift: store.Index<Text>,
}

PatchIndexes is store.Indexes<Text, Patch> {
  fn add_keys(edit self, _id: Text, patch: Patch) {
    @contents.add_unique((patch.from, patch.to, patch.file.sha256))
    @file.add(patch.file.name)
    if patch.lacks_shift() { @file_without_shift.add(patch.file.name) }
  }
}
