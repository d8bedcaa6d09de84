// Which files the rows hold. Any other is *loose*, and is listed so that it gets removed.
part of state

// `name` is its name on the disk.
pub data GameFile { name: Text, size: Size, sha256: Text }

// Whether a build or a patch has its bytes in this file.
pub fn State.holds_file(self, name: Str) -> Bool {
  @builds.count_by(it => it.file, name) > 0 or @patches.count_by(it => it.file, name) > 0
}

// Lists a file for removal, unless a row holds it.
pub fn State.let_go_of_file(edit self, name: Str, now: Moment) {
  if @holds_file(name) { return }
  @loose_files.put(name, now)
  @conditions.remove(name)
}

// No file that's listed for removal has the bytes of a build or a patch.
spec fn State.keeps_its_files(self) -> Bool {
  every key: Text {
    (if @builds.row(key) is some(build) { @loose_files.row(build.file.name) is none })
      and (if @patches.row(key) is some(patch) { @loose_files.row(patch.file.name) is none })
  }
}

pub proof fn new_state_keeps_its_files() { claim State {}.keeps_its_files() }
