// The release, and the order of the earlier ones, which a withdrawal goes back through.
part of state

// `replaced_at` is the State's revision when another build was released in its place.
pub data EarlierRelease { replaced_at: Int }

pub data EarlierReleaseIndexes { replaced_at: store.Index<Int> }

EarlierReleaseIndexes is store.Indexes<Text, EarlierRelease> {
  fn add_keys(edit self, _name: Text, earlier: EarlierRelease) {
    @replaced_at.add(earlier.replaced_at)
  }
}

fn State.has_sound_release(self) -> Bool { @is_available(@release else return true) }

// An earlier release's place in the order, or none if this build isn't one.
spec fn State.place_of(self, name: Str) -> Int? { @earlier_releases.row(name)?.replaced_at }

// Whether this is an earlier release that isn't withdrawn.
spec fn State.can_go_back_to(self, name: Str) -> Bool {
  @place_of(name) is not none and @builds.row(name)?.is_withdrawn == false
}

// Each earlier release has a place of its own, before the one that the release would get.
spec fn State.has_sound_order(self) -> Bool {
  every name: Text {
    if @place_of(name) is some(place) {
      @release != name
        and @release is not none
        and place < @revision
        and every other: Text { other == name or @place_of(other) != place }
    }
  }
}

// This covers data from before the order was kept, as well as a new server's.
pub proof fn empty_order_is_sound(state: State) {
  claim if every name: Text { state.place_of(name) is none } { state.has_sound_order() }
}

// Fails unless players may have this build. Only `PUT /release` may call this, as main.stet claims.
pub fn State.release_build(edit self, name: Str) {
  claim succeeds == (@builds.row(name)?.is_withdrawn == false)

  // The release that it replaces becomes the latest earlier one, and the rest keep their places.
  claim if succeeds {
    @release == name and @place_of(name) is none and every other: Text {
      if other != name {
        @place_of(other)
          == if old @release == other { @revision } else { (old self).place_of(other) }
      }
    }
  }

  _ = @available_build(name)
  if @release is some(replaced) {
    @earlier_releases.put(replaced, EarlierRelease { replaced_at: @revision })
  }

  @earlier_releases.remove(name)
  @release = name
}

// If this is the release, the one before takes its place in the same change.
pub fn State.withdraw(edit self, name: Str) {
  claim succeeds == ((old @builds).row(name) is not none)
  claim if succeeds { @builds.row(name)?.is_withdrawn == true }
  claim @builds.differs_only_at(old @builds, name)
  claim if old @release != name {
    @release == old @release and identical(@earlier_releases, old @earlier_releases)
  }

  // Nothing joins the order, or moves in it.
  claim every other: Text {
    @place_of(other) is none or @place_of(other) == (old self).place_of(other)
  }

  // Players keep a release if there's one to go back to, and never get a build that wasn't one.
  claim every other: Text {
    if (old self).can_go_back_to(other) and other != name and old @release is not none {
      @release is not none
    }
  }

  claim if @release != old @release and @release is some(next) { (old self).can_go_back_to(next) }

  // It's the latest of those. What came before it keeps its place, and what came after has left.
  claim if @release != old @release
      and @release is some(next)
      and (old self).place_of(next) is some(reached) {
    @place_of(next) is none and every other: Text {
      if (old self).place_of(other) is some(place) {
        (if place < reached { @place_of(other) == place })
          and (if place > reached {
            @place_of(other) is none and @builds.row(other)?.is_withdrawn != false
          })
      }
    }
  }

  if not @builds.update(name, build => build.is_withdrawn = true) { fail error.not_found() }
  if @release == name { @go_back() }
}

// Releases the latest earlier release that isn't withdrawn, and forgets any that it passes over.
fn State.go_back(edit self) {
  @release = none
  latest_first = @earlier_releases.all_by(it => it.replaced_at).reversed().keys()
  for done, name in latest_first {
    invariant every i in 0..done { not @is_available(latest_first[i]) }
    invariant every other: Text {
      @earlier_releases.row(other)
        == if latest_first[..done].has(other) { none } else { (old @earlier_releases).row(other) }
    }

    @earlier_releases.remove(name)
    if @is_available(name) {
      @release = name
      return
    }
  }
}

// This doesn't undo a step back. For that, the build has to be released again.
pub fn State.reinstate(edit self, name: Str) {
  claim succeeds == ((old @builds).row(name) is not none)
  claim if succeeds { @builds.row(name)?.is_withdrawn == false }
  claim @builds.differs_only_at(old @builds, name)
  claim @release == old @release and identical(@earlier_releases, old @earlier_releases)

  if not @builds.update(name, build => build.is_withdrawn = false) { fail error.not_found() }
}

inline fn enforce_release_rules(before: State, after: State, edit tx: Tx) {
  kept_release = tx.keeps_rule(
    "the release is a stored build that isn't withdrawn",
    after.has_sound_release() or not before.has_sound_release(),
  )
  proved require kept_release

  // A release's place in the order is the revision at which it was replaced, so it joins at the
  // end.
  order_is_kept = after.earlier_releases.all_changes(
    before.earlier_releases,
    (name, _, new_row) => {
      earlier = new_row else return after.release == name or not after.is_available(name)
      before.release == name and earlier.replaced_at == before.revision
    },
  )

  kept_order = tx.keeps_rule(
    "only the release joins the earlier ones, and one leaves only if it's released or withdrawn",
    order_is_kept,
  )
  proved require kept_order

  withdraws_release =
    before.release is some(was) and before.is_available(was) and not after.is_available(was)
  kept_way_back = tx.keeps_rule(
    "withdrawing the release makes no build the release but an earlier one",
    not withdraws_release
      or (after.release is none)
      or (after.release is some(next) and before.earlier_releases.has(next)),
  )
  proved require kept_way_back

  kept_a_release = tx.keeps_rule(
    "the release only ends when no earlier one is left",
    before.release is none or after.release is not none or after.earlier_releases.size() == 0,
  )
  proved require kept_a_release

  // This is about every row, so it's only proved, and never runs. The `if` leaves out the tests
  // that break a rule on purpose. package.stet lets no route or job skip its proof.
  if not tx.skips_proof {
    proved require if before.has_sound_order() { after.has_sound_order() }
  }
}
