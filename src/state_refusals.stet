// What players may have, and the HTTP refusals that they get for anything else.
part of state

pub fn no_such_build() -> error.Error { error.not_found("no build has that name") }

pub fn withdrawn_build() -> error.Error {
  error.new(410, "that build is withdrawn", code: "withdrawn")
}

pub fn damaged_file() -> error.Error {
  error.new(410, "the stored file is damaged", code: "damaged_file")
}

// Fails unless players may have this build.
pub fn State.available_build(self, name: Str) -> Build {
  claim succeeds == (@builds.row(name)?.is_withdrawn == false)
  claim if succeeds { @builds.row(name) == result }

  build = @builds.get(name) else fail no_such_build()
  if build.is_withdrawn { fail withdrawn_build() }
  build
}

// Fails unless players may have this patch.
pub fn State.offered_patch(self, id: Str) -> Patch {
  claim succeeds
    == (@patches.row(id) is some(stored)
      and stored.status is :verified
      and @builds.row(stored.to)?.is_withdrawn == false)
  claim if succeeds { @patches.row(id) == result }

  patch = error.found(@patches.get(id))
  if patch.status is not :verified { fail error.not_found() }
  _ = @available_build(patch.to)
  patch
}

// Fails if the file is marked.
pub fn State.look_for_download(self, file: GameFile) -> Look {
  if @is_marked(file) { fail damaged_file() }
  @look_at(file)
}
