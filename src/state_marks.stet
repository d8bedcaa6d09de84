// The marks on damaged files, and the rule for the checks that find them.
part of state

// Whether a stored file is marked as damaged. `version` goes up whenever that changes, and whenever
// the file is uploaded again.
pub data Condition { is_damaged: Bool, version: Int }

// A file, and the version that it had before someone opened it.
pub type Look { pub readonly file: GameFile, pub readonly version: Int }

pub data Finding { look: Look, is_damaged: Bool }

pub spec fn State.has_mark(self, file: GameFile) -> Bool {
  @conditions.row(file.name) is some(condition) and condition.is_damaged
}

pub fn State.is_marked(self, file: GameFile) -> Bool {
  claim result == @has_mark(file)

  @conditions.get(file.name)?.is_damaged else false
}

fn State.version_of(self, file: GameFile) -> Int { @conditions.get(file.name)?.version else 0 }

pub fn State.look_at(self, file: GameFile) -> Look {
  claim result.file == file and result.version == @version_of(file)

  Look { file, version: @version_of(file) }
}

// Marks a file or clears its mark, unless something newer is known of it.
pub fn State.record_finding(edit self, finding: Finding) {
  // What was found in an old copy says nothing about the one that has replaced it.
  claim if finding.look.version < (old self).version_of(finding.look.file) {
    identical(self, old self)
  }

  claim if finding.look.version == (old self).version_of(finding.look.file)
      and (old self).holds_file(finding.look.file.name) {
    @has_mark(finding.look.file) == finding.is_damaged
  }

  claim @conditions.differs_only_at(old @conditions, finding.look.file.name)

  file = finding.look.file
  if finding.look.version == @version_of(file) and finding.is_damaged != @is_marked(file) {
    @set_condition(file, finding.is_damaged)
  }
}

// Call this once a new copy has taken the file's place.
pub fn State.record_renewal(edit self, file: GameFile) {
  // It has no mark, and every look that has begun is out of date.
  claim if (old self).holds_file(file.name) {
    not @has_mark(file) and @version_of(file) > (old self).version_of(file)
  }

  claim @conditions.differs_only_at(old @conditions, file.name)

  @set_condition(file, is_damaged: false)
}

fn State.set_condition(edit self, file: GameFile, is_damaged: Bool) {
  if not @holds_file(file.name) { return }  // Its patch has been deleted.
  @conditions.put(file.name, Condition { is_damaged, version: @version_of(file) + 1 })
}

inline fn enforce_mark_rules(before: State, after: State, edit tx: Tx) {
  // A finding is taken to be current if it has the file's version, so none may come round again.
  kept_versions = tx.keeps_rule(
    "a stored file's condition only changes to a higher version",
    after.conditions.all_changes(before.conditions, (name, old_condition, new_condition) => {
      condition = new_condition else return not after.holds_file(name)
      condition.version > (old_condition?.version else 0)
    }),
  )
  proved require kept_versions

  kept_queued_check = tx.keeps_rule(
    "checking doesn't stop while another check is queued",
    after.is_checking or not (before.is_checking and before.is_check_queued),
  )
  proved require kept_queued_check
}
