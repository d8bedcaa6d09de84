// Small games for generated tests, in which ties, circles and tight disks are all common.
import ./planner { Build, Graph, Patch }

pub type BuildNumber = Int where 0 <= it < 5
pub type FreeBytes = Int where 0 <= it <= 40

type SampleBytes = Int where 0 <= it <= 12
type SamplePatchBytes = Int where 1 <= it <= 6
type OneInSix = Int where 0 <= it < 6

pub data SampleGame {
  builds: [(SampleBytes, OneInSix, OneInSix); 5],
  patches: [(BuildNumber, BuildNumber, SamplePatchBytes, SampleBytes?)?; 12],
}

pub fn SampleGame.graph(self) -> Graph {
  Graph(
    @builds.map(((bytes, first_die, second_die)) => Build {
      bytes,
      is_withdrawn: first_die == 3,
      is_damaged: second_die >= 4,
    }),
    @patches.filter_map(patch => patch.map(((from, to, bytes, shift)) => Patch {
      from,
      to,
      bytes,
      shift,
    })),
  )
}

// Builds of these sizes, and patches that are each `(from, to, bytes)` and have no shift.
pub fn game(
  sizes: [Size],
  patches: [(Size, Size, planner.PatchBytes)],
  withdrawn: [Size] = [],
) -> Graph {
  Graph(
    List.filled_by(sizes.size, i => Build {
      bytes: sizes[i],
      is_withdrawn: withdrawn.has(i),
      is_damaged: false,
    }),
    patches.map(((from, to, bytes)) => Patch { from, to, bytes, shift: none }),
  )
}
