import ./patch_writing { encode, insert }
import ./sample_bytes { digest }

type InMemory { patch: List<u8>, source: List<u8>, target: List<u8> }

InMemory is PatchFiles {
  fn read(self, file: FileRole, at: Size, count: Size) -> PatchFiles.read {
    :ok(match file {
      :patch => copy @patch[at..at + count]
      :source => copy @source[at..at + count]
      :target => copy @target[at..at + count]
    })
  }
}

fn flaw_of(patch: [u8], source: [u8], target: [u8], chunk: ChunkSize = 4) -> Flaw? {
  with PatchFiles = InMemory { patch, source, target } {
    find_flaw(Sizes { patch: patch.size, source: source.size, target: target.size }, chunk)
  }
}

test "a file with any wrong byte is damaged, and gets no verdict" {
  files = InMemory { patch: encode([:copy_from(0, 2)]), source: "hi, you", target: "hi" }
  sizes = Sizes { patch: files.patch.size, source: files.source.size, target: files.target.size }
  digests = Digests {
    patch: digest(files.patch),
    source: digest(files.source),
    target: digest(files.target),
  }

  chunk: ChunkSize = each(1, 3, 1_000)
  with PatchFiles = files { expect judge(sizes, digests, chunk) == :passed(0) }

  for (file, size) in [
    (FileRole.patch, sizes.patch),
    (FileRole.source, sizes.source),
    (FileRole.target, sizes.target),
  ] {
    for at in 0..size {
      var damaged = copy files
      match file {
        :patch => damaged.patch[at] ^= 1
        :source => damaged.source[at] ^= 1
        :target => damaged.target[at] ^= 1
      }

      with PatchFiles = damaged {
        expect judge(sizes, digests, chunk) fails Damaged(e) and e.file == file
      }
    }
  }
}

test "copies and inserts reproduce a target" {
  patch = encode([:copy_from(6, 5), insert(", "), :copy_from(0, 5), insert(""), :copy_from(11, 0)])
  expect flaw_of(patch, "hello world", "world, hello", each(1, 2, 7, 1_000)) is none
  expect flaw_of(encode([]), "hello", "") is none
}

test "the output has to be the whole target, and nothing more" {
  patch = encode([:copy_from(0, 5), insert("!")])
  expect flaw_of(patch, "hello", "hellO!") == :output_differs(4)
  expect flaw_of(patch, "hello", "hello?") == :output_differs(5)
  expect flaw_of(patch, "hello", "hello!!") == :output_too_short(6)
  expect flaw_of(patch, "hello", "hello") == :output_too_long(21)
}

test "a copy stays inside the source, however large its numbers are" {
  most = u64.max_value()
  copies: List<(u64, u64)> = [(3, 3), (6, 0), (most, 2), (2, most), (most, most)]
  for (offset, length) in copies {
    expect flaw_of(encode([:copy_from(offset, length)]), "hello", "llo") == :copy_outside_source(4)
  }
}

test "a malformed patch is rejected" {
  expect flaw_of(each("", "PAT", "PAT2"), "", "") == :bad_header
  expect flaw_of("PAT1X", "", "") == :unknown_instruction(4)
  expect flaw_of(concat(["PAT1I", u64.max_value().be_bytes()]), "", "") == :cut_short(4)

  for patch in [encode([:copy_from(0, 2)]), encode([insert("hi")])] {
    for size in 5..patch.size { expect flaw_of(patch[..size], "hi", "hi") == :cut_short(4) }
  }
}

type SmallChunk = Int where 1 <= it <= 20
type Piece = copied(u8, u8) | inserted(List<u8>)

// Returns a patch whose copies are all inside the source, and what it makes.
fn patch_and_target(source: [u8], pieces: [Piece]) -> (List<u8>, List<u8>) {
  var instructions = List<patch_writing.Instruction>(), target = List<u8>()
  for piece in pieces {
    match piece {
      :copied(start, wanted) => {
        offset = Int(start) % (source.size + 1)
        length = Int(wanted) % (source.size - offset + 1)
        instructions.push(:copy_from(u64(offset), u64(length)))
        target.extend(source[offset..offset + length])
      }
      :inserted(bytes) => {
        instructions.push(:insert(bytes))
        target.extend(bytes)
      }
    }
  }

  (encode(instructions), target)
}

test "a right patch passes, and one wrong byte in its target is found" (
  source: List<u8>,
  pieces: List<Piece>,
  chunk: SmallChunk,
  place: u16,
) {
  (patch, target) = patch_and_target(source, pieces)
  expect flaw_of(patch, source, target, chunk) is none
  if target.is_empty() { return }

  at = Int(place) % target.size
  var changed = copy target
  changed[at] ^= 1
  expect flaw_of(patch, source, changed, chunk) == :output_differs(at)
}

test "a damaged patch gets the same answer at any chunk size, without a panic" (
  source: List<u8>,
  pieces: List<Piece>,
  chunk: SmallChunk,
  place: u16,
  byte: u8,
) {
  (patch, target) = patch_and_target(source, pieces)
  var damaged = copy patch
  damaged[Int(place) % patch.size] = byte
  expect flaw_of(damaged, source, target, chunk) == flaw_of(damaged, source, target, 1 << 20)
  expect measured(damaged, source, target, chunk) == measured(damaged, source, target, 1 << 20)
}

// The builds aren't there to be read, since only their sizes are needed.
fn measured(patch: [u8], source: [u8], target: [u8], chunk: ChunkSize) -> Size? {
  sizes = Sizes { patch: patch.size, source: source.size, target: target.size }
  with PatchFiles = InMemory { patch, source: [], target: [] } {
    measure_shift(sizes, digest(patch), chunk)
  }
}

test "the shift is the furthest that a copy of any bytes moves them along" {
  cases: List<(List<Piece>, Size)> = [
    ([], 0),
    ([:copied(4, 6)], 0),
    ([:copied(0, 4), :inserted([1, 2]), :copied(4, 6)], 2),
    ([:copied(0, 10), :inserted([1, 2, 3]), :copied(0, 0)], 0),
    ([:copied(1, 9), :copied(0, 1), :copied(9, 1)], 9),
  ]

  for (pieces, shift) in cases {
    (patch, target) = patch_and_target("0123456789", pieces)
    for chunk in 1..=60 { expect measured(patch, "0123456789", target, chunk) == shift }
  }
}

// Patches in place a file whose items are all different, so that no misplaced read goes unnoticed.
fn works_in_place(source_size: Size, pieces: [Piece], shift: Size) -> Bool {
  var file = List.filled(shift, -1) + List<Int>.filled_by(source_size, i => i), made = 0
  for piece in pieces {
    (offset, length) = match piece {
      :copied(start, wanted) => {
        at = Int(start) % (source_size + 1)
        (at, Int(wanted) % (source_size - at + 1))
      }
      :inserted(bytes) => (0, bytes.size)
    }

    for i in 0..length {
      if piece is :copied(_, _) and file[offset + shift + i] != offset + i { return false }
      if made < file.size { file[made] = -1 }
      made += 1
    }
  }

  true
}

test "the shift is the least with which no copy reads what has been overwritten" (
  source: List<u8>,
  pieces: List<Piece>,
  chunk: SmallChunk,
) {
  (patch, target) = patch_and_target(source, pieces)
  shift = measured(patch, source, target, chunk) else panic("it's valid")
  expect works_in_place(source.size, pieces, shift)
  expect shift == 0 or not works_in_place(source.size, pieces, shift - 1)
}

// A disk whose second answer about any byte can't be trusted.
type ReadOnce { patch: List<u8>, done: Size = 0 }

ReadOnce is PatchFiles {
  fn read(edit self, file: FileRole, at: Size, count: Size) -> PatchFiles.read {
    expect file is :patch and at == @done
    @done += count
    :ok(copy @patch[at..at + count])
  }
}

test "the shift comes from the very bytes whose digest is checked" (
  source: List<u8>,
  pieces: List<Piece>,
  chunk: SmallChunk,
) {
  (patch, target) = patch_and_target(source, pieces)
  sizes = Sizes { patch: patch.size, source: source.size, target: target.size }
  with PatchFiles = ReadOnce { patch } {
    expect measure_shift(sizes, digest(patch), chunk) is not none
  }
}
