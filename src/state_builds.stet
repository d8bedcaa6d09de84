// The stored builds.
part of state

const name_characters = ascii_set_where(c => c.is_letter() or c.is_digit() or c is '.' | '-' | '_')

// A name goes into URLs and file names as it is, so it can't be "..", or have anything to escape.
pub type BuildName = Text
  where 1 <= it.size <= 100 and it.bytes.skip(0, name_characters) == it.size and it[0] != '.',
    "must be 1 to 100 letters, digits, dots, dashes or underscores, and not start with a dot"

pub data Build { file: GameFile, is_withdrawn: Bool = false }

pub data BuildIndexes { file: store.Index<Text> }

BuildIndexes is store.Indexes<Text, Build> {
  fn add_keys(edit self, _name: Text, build: Build) { @file.add(build.file.name) }
}

fn State.is_available(self, name: Str) -> Bool { @builds.get(name)?.is_withdrawn == false }

inline fn enforce_build_rules(before: State, after: State, edit tx: Tx) {
  // Players have these bytes installed, and patches were tested against them.
  builds_are_fixed = after.builds.all_changes(before.builds, (_, old_build, new_build) => {
    old_build is none or new_build?.file == old_build?.file
  })

  kept_builds = tx.keeps_rule("a build's file is never replaced or removed", builds_are_fixed)
  proved require kept_builds

  // An older version stored empty builds, and those stay.
  kept_contents = tx.keeps_rule(
    "a new build isn't empty",
    after.builds.all_new_values(before.builds, build => build.file.size, size => size > 0),
  )
  proved require kept_contents
}
