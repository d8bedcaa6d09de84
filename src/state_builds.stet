// The stored builds.
part of state

const name_characters = ascii_set_where(c => c.is_letter() or c.is_digit() or c is '.' | '-' | '_')

// A name goes into URLs and file names as it is, so it can't be "..", or have anything to escape.
pub type BuildName = Text
  where 1 <= it.size <= 100 and it.bytes.skip(0, name_characters) == it.size and it[0] != '.',
    "must be 1 to 100 letters, digits, dots, dashes or underscores, and not start with a dot"

pub data Build { file: GameFile, is_withdrawn: Bool = false }

pub data BuildIndexes { file: store.Index<Text> }

BuildIndexes is store.Indexes<Text, Build> {
  fn add_keys(edit self, _name: Text, build: Build) { @file.add(build.file.name) }
}

fn State.is_available(self, name: Str) -> Bool { @builds.get(name)?.is_withdrawn == false }
