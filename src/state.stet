// The stored data, and the rules that every change to it follows.
import system
import server/attachments
import server/saved_state { Tx }
import server/store

const name_characters = ascii_set_where(c => c.is_letter() or c.is_digit() or c is '.' | '-' | '_')

// A name goes into URLs and file names as it is, so it can't be "..", or have anything to escape.
pub type BuildName = Text
  where 1 <= it.size <= 100 and it.bytes.skip(0, name_characters) == it.size and it[0] != '.',
    "must be 1 to 100 letters, digits, dots, dashes or underscores, and not start with a dot"

pub data Build { file: attachments.File }

pub type State { pub builds: store.Table<Text, Build> = store.Table() }  // by name
pub State is store.Tables

pub const database = saved_state.Database<State>.new()

// Only trusted callers upload, so all files have one owner, and the disk is the limit on their
// size.
pub const file_owner = "game"

pub const store_options: saved_state.Options = saved_state.Options {
  files: attachments.Options { max_bytes_per_owner: system.no_limit },
}

pub State is saved_state.Stored {
  keeps_files = true

  // This runs after every change. If a rule is broken, nothing is saved.
  fn rules(before: State, after: State, edit tx: Tx) {
    State { builds } = after

    // Players have these bytes installed, and patches were tested against them.
    builds_are_fixed = builds.all_changes(before.builds, (_, old_build, new_build) => {
      old_build is none or new_build?.file == old_build?.file
    })

    kept_builds = tx.keeps_rule("a build's file is never replaced or removed", builds_are_fixed)
    proved require kept_builds
  }
}
