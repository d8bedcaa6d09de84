// Tests whether a patch turns its source into its target, and works out its shift. It reads the
// three files a chunk at a time and writes nothing, so its memory doesn't grow with them.
//
// A patch is "PAT1" and then any number of instructions, each of which adds to the output:
//
//     'C' offset length    adds `length` bytes of the source, from `offset` on
//     'I' length bytes     adds the `length` bytes that follow
//
// An offset or a length is 8 bytes, with the most significant first.
//
// A patch's *shift* is how far the source has to be moved along its file, so that the output can be
// written over it without reaching any byte that's still to be copied.
part verifier_rules, verifier_proofs, verifier_in_place

import error
import ./hashing { ChunkSize, Hasher, is_digest_of, usual_chunk }

pub type FileRole = patch | source | target

pub port PatchFiles {
  // Returns exactly `count` bytes, which are all inside the file.
  read(file: FileRole, at: Size, count: Size) readonly within forever
    -> ok(List<u8>) | failed(error.Error)
    guarded claim if result is :ok(bytes) { bytes.size == count }
}

pub data Sizes { patch: Size, source: Size, target: Size }

// The SHA-256 that each file had when it was uploaded, in hex.
pub data Digests { patch: Text, source: Text, target: Text }

// This file no longer has the bytes that were uploaded.
pub data Damaged { file: FileRole }

// Each number is the offset of an instruction in the patch, except where it says otherwise.
pub type Flaw =
  | bad_header
  | unknown_instruction(Size)
  | cut_short(Size)
  | copy_outside_source(Size)
  | output_too_long(Size)
  | output_too_short(Size)  // how many bytes the patch makes
  | output_differs(Size)    // the offset in the target of the first wrong byte

pub fn Flaw.message(self) -> Text {
  match self {
    :bad_header => "the patch doesn't start with {magic}"
    :unknown_instruction(at) => "the instruction at byte {at} is neither a copy nor an insert"
    :cut_short(at) => "the patch ends inside the instruction at byte {at}"
    :copy_outside_source(at) => "the copy at byte {at} reads past the end of the source"
    :output_too_long(at) => "the instruction at byte {at} writes past the end of the target"
    :output_too_short(size) => "the output has {size} bytes, which is fewer than the target"
    :output_differs(at) => "the output differs from the target at byte {at}"
  }
}

const magic = "PAT1"
const copy_size = 17
const insert_head_size = 9

fn read_file(file: FileRole, at: Size, count: Size) -> List<u8> {
  match take PatchFiles.read(file, at, count) {
    :ok(bytes) => bytes
    :failed(e) => fail e
    :timed_out | :canceled | :malformed => fail error.stopped("a read of a file was interrupted")
  }
}

// The part of a file that was read last. Most instructions are short, so this saves most reads.
type Window { file: FileRole, size: Size, chunk: ChunkSize, start: Size = 0, bytes: List<u8> = [] }

// Moves the window, if it has to, so that it covers these bytes.
fn Window.load(edit self, at: Size, count: Size) {
  require at + count <= @size
  claim @is_on_same_file(old self)
  claim if succeeds {
    every contents: List<u8> {
      if file_holds(@file, contents) and (old self).shows(contents) {
        @shows(contents) and @start <= at and at + count <= @start + @bytes.size
      }
    }
  }

  if at < @start or at + count > @start + @bytes.size {
    @bytes = read_file(@file, at, min(max(count, @chunk), @size - at))
    @start = at
  }
}

// Moves the window on to the bytes that follow it, and keeps enough of its end for an instruction
// that lies across the two.
fn Window.slide(edit self, following: [u8]) {
  spec end = (old @start) + (old @bytes).size
  claim @is_on_same_file(old self) and @start + @bytes.size == end + following.size
  claim @start <= max(old @start, end - copy_size)
  claim every contents: List<u8> {
    if (old self).shows(contents)
        and end + following.size <= contents.size
        and following == contents[end..end + following.size] {
      @shows(contents)
    }
  }

  dropped = max(@bytes.size - copy_size, 0)
  @bytes.remove_range(0, dropped)
  @bytes.extend(following)
  @start += dropped
}

fn Window.loaded(self, at: Size, count: Size) -> [u8] { @bytes[at - @start..at - @start + count] }

fn Window.number_at(self, at: Size) -> u64 { @bytes.be64(at - @start) else panic("it's loaded") }

// Compares `length` bytes of two files, and returns where they first differ in the target.
fn first_difference(
  edit origin: Window,
  from: Size,
  edit target: Window,
  to: Size,
  length: Size,
) -> Size? {
  require from + length <= origin.size, to + length <= target.size
  claim origin.is_on_same_file(old origin) and target.is_on_same_file(old target)
  claim if succeeds {
    every ours: List<u8>, theirs: List<u8> {
      if file_holds(origin.file, ours)
          and (old origin).shows(ours)
          and file_holds(target.file, theirs)
          and (old target).shows(theirs) {
        origin.shows(ours)
          and target.shows(theirs)
          and (result is none) == (ours[from..from + length] == theirs[to..to + length])
      }
    }
  }

  var done = 0
  while done < length {
    invariant 0 <= done <= length
    invariant every ours: List<u8>, theirs: List<u8> {
      if file_holds(origin.file, ours)
          and (old origin).shows(ours)
          and file_holds(target.file, theirs)
          and (old target).shows(theirs) {
        origin.shows(ours)
          and target.shows(theirs)
          and ours[from..from + done] == theirs[to..to + done]
      }
    }

    count = min(length - done, target.chunk)
    origin.load(from + done, count)
    target.load(to + done, count)
    made = origin.loaded(from + done, count)
    wanted = target.loaded(to + done, count)
    if made != wanted {
      var at = 0
      while made[at] == wanted[at] { at += 1 }
      return to + done + at
    }

    done += count
  }

  none
}

// An instruction adds the `length` bytes at `from` in `origin`. The next one is at `next`.
data Instruction { origin: FileRole, from: Size, length: Size, next: Size }

type Decoded = valid(Instruction) | invalid(Flaw)

fn decode(edit patch: Window, at: Size, source_size: Size) -> Decoded {
  require at < patch.size
  claim patch.is_on_same_file(old patch)
  claim if succeeds and result is :valid(instruction) { at < instruction.next <= patch.size }
  claim if succeeds {
    every contents: List<u8>, source: List<u8> {
      if file_holds(patch.file, contents)
          and (old patch).shows(contents)
          and source.size == source_size {
        patch.shows(contents) and describes(result, contents, at, source)
      }
    }
  }

  claim if succeeds and result is :valid(instruction) {
    every contents: List<u8>, made: Int {
      if file_holds(patch.file, contents) and (old patch).shows(contents) {
        tells_shift(instruction, contents, at, made)
      }
    }
  }

  claim if (old patch).covers_instruction(at) {
    patch == old patch and PatchFiles.read never called
  }

  left = patch.size - at
  patch.load(at, min(left, copy_size))
  match patch.loaded(at, 1)[0] {
    'C' => {
      if left < copy_size { return :invalid(:cut_short(at)) }
      offset = patch.number_at(at + 1)
      length = patch.number_at(at + 9)
      if i128(offset) + i128(length) > source_size { return :invalid(:copy_outside_source(at)) }
      :valid(Instruction {
        origin: :source,
        from: Int(offset),
        length: Int(length),
        next: at + copy_size,
      })
    }
    'I' => {
      if left < insert_head_size { return :invalid(:cut_short(at)) }
      length = patch.number_at(at + 1)
      if length > left - insert_head_size { return :invalid(:cut_short(at)) }
      from = at + insert_head_size
      :valid(Instruction { origin: :patch, from, length: Int(length), next: from + Int(length) })
    }
    else => :invalid(:unknown_instruction(at))
  }
}

// Returns the patch's first flaw, or none if it reproduces the target.
fn find_flaw(sizes: Sizes, chunk: ChunkSize) -> Flaw? {
  claim before PatchFiles.read(file, at, count) { at + count <= sizes.of(file) }

  claim if succeeds {
    every files: Contents {
      if files_hold(sizes, files) { (result is none) == reproduces(files) }
    }
  }

  var patch = Window { file: :patch, size: sizes.patch, chunk }
  var target = Window { file: :target, size: sizes.target, chunk }

  // Copies may jump all over the source, so much of what's read ahead there is wasted.
  var source = Window { file: :source, size: sizes.source, chunk: chunk.ceil_div(32) }
  if patch.size < magic.size { return :bad_header }
  patch.load(0, magic.size)
  if patch.loaded(0, magic.size) != magic.bytes { return :bad_header }

  var at = magic.size, made = 0
  while at < patch.size {
    // The patch is right exactly if its remaining instructions make the rest of the target.
    invariant 4 <= at <= patch.size and 0 <= made <= target.size
    invariant every files: Contents {
      if files_hold(sizes, files) {
        patch.shows(files.patch)
          and source.shows(files.source)
          and target.shows(files.target)
          and reproduces(files) == makes_rest(files, at, made)
      }
    }

    decoded = decode(edit patch, at, source.size)
    prove every files: Contents {
      if files_hold(sizes, files) { makes_rest(files, at, made) == goes_on(files, decoded, made) }
    }

    instruction = match decoded {
      :valid(instruction) => instruction
      :invalid(flaw) => return flaw
    }

    if instruction.length > target.size - made { return :output_too_long(at) }
    difference = if instruction.origin is :source {
      first_difference(edit source, instruction.from, edit target, made, instruction.length)
    } else {
      first_difference(edit patch, instruction.from, edit target, made, instruction.length)
    }

    if difference is some(offset) { return :output_differs(offset) }
    made += instruction.length
    at = instruction.next
  }

  if made < target.size { :output_too_short(made) } else { none }
}

fn digest_of(file: FileRole, size: Size, chunk: ChunkSize) -> Text {
  claim before PatchFiles.read(role, at, count) { role == file and at + count <= size }
  claim if succeeds {
    every contents: List<u8> {
      if contents.size == size and file_holds(file, contents) { is_digest_of(result, contents) }
    }
  }

  var hasher = Hasher(size, chunk)
  while hasher.next_chunk() is some((at, count)) {
    invariant every contents: List<u8> {
      if contents.size == size and file_holds(file, contents) { hasher.is_hashing(contents) }
    }

    hasher.add(read_file(file, at, count))
  }

  hasher.digest()
}

// Returns the patch's shift, or none if an instruction is invalid. It reads no other file.
//
// A wrong shift would ruin installations, and no comparison with the target would show it. So each
// byte is read just once, for both the digest and the instructions.
pub fn measure_shift(sizes: Sizes, digest: Str, chunk: ChunkSize = usual_chunk) -> Size? {
  claim if succeeds {
    every files: Contents {
      if have_sizes(files, sizes) and file_holds(:patch, files.patch) {
        is_digest_of(digest, files.patch)
          and if reproduces(files) { result is some(shift) and shift == shift_of(files.patch) }
      }
    }
  }

  // No player who patches in place with it is left with a broken game.
  claim if succeeds and result is some(shift) {
    every files: Contents {
      if have_sizes(files, sizes) and file_holds(:patch, files.patch) and reproduces(files) {
        reproduces_in_place(files, shift)
      }
    }
  }

  claim if fails Damaged(found) {
    found.file is :patch and every files: Contents {
      if have_sizes(files, sizes) and file_holds(:patch, files.patch) {
        not is_digest_of(digest, files.patch)
      }
    }
  }

  var patch = Window { file: :patch, size: sizes.patch, chunk }
  var hasher = Hasher(sizes.patch, chunk)
  var scan: Scan? = Scan { at: magic.size, made: 0, shift: 0 }
  while hasher.next_chunk() is some((at, count)) {
    invariant patch.file is :patch
      and patch.size == sizes.patch
      and patch.start + patch.bytes.size == hasher.done <= sizes.patch
    invariant if scan is some(so_far) {
      patch.start <= so_far.at and has_reached(so_far, hasher.done, patch.size)
    }

    invariant every files: Contents {
      if have_sizes(files, sizes) and file_holds(:patch, files.patch) {
        hasher.is_hashing(files.patch) and patch.shows(files.patch) and is_on_course(scan, files)
      }
    }

    bytes = read_file(:patch, at, count)
    hasher.add(bytes)
    patch.slide(bytes)
    if scan is some(so_far) { scan = scan_until(edit patch, so_far, hasher.done, sizes) }
  }

  prove every files: Contents {
    if reproduces(files) { reproduces_in_place(files, shift_of(files.patch)) }
  } by {
    its_shift_is_enough(files)
  }

  if hasher.digest() != digest { fail Damaged { file: :patch } }
  scan?.shift
}

// The instructions before `at` make `made` bytes, and need this shift.
data Scan { at: Size, made: Size, shift: Size }

// Goes on through the instructions that can be decoded from the bytes before `end`. Returns none at
// an invalid one.
fn scan_until(edit patch: Window, start: Scan, end: Size, sizes: Sizes) -> Scan? {
  proved require patch.file is :patch and patch.size == sizes.patch
  proved require patch.start <= start.at and patch.start + patch.bytes.size == end
  claim patch == old patch and PatchFiles.read never called
  claim if succeeds and result is some(reached) {
    start.at <= reached.at and has_reached(reached, end, patch.size)
  }

  claim if succeeds {
    every files: Contents {
      if have_sizes(files, sizes) and patch.shows(files.patch) and is_on_course(start, files) {
        is_on_course(result, files)
      }
    }
  }

  var scan = start
  while scan.at < patch.size and min(scan.at + copy_size, patch.size) <= end {
    invariant patch == old patch and start.at <= scan.at
    invariant every files: Contents {
      if have_sizes(files, sizes) and patch.shows(files.patch) and is_on_course(start, files) {
        is_on_course(scan, files)
      }
    }

    decoded = decode(edit patch, scan.at, sizes.source)
    prove every files: Contents {
      if have_sizes(files, sizes)
          and patch.shows(files.patch)
          and makes_rest(files, scan.at, scan.made) {
        goes_on(files, decoded, scan.made)
      }
    }

    :valid(instruction) = decoded else return none
    if instruction.length > sizes.target - scan.made { return none }
    if instruction.origin is :source and instruction.length > 0 {
      scan.shift = max(scan.shift, scan.made - instruction.from)
    }

    scan.made += instruction.length
    scan.at = instruction.next
  }

  scan
}

pub type Verdict = passed(shift: Size) | flawed(Flaw)

// A patch passes if it reproduces the target. A file that can't be read, or that's damaged, is a
// failure and never a flaw.
pub fn judge(sizes: Sizes, digests: Digests, chunk: ChunkSize = usual_chunk) -> Verdict {
  claim if succeeds {
    every files: Contents {
      if files_hold(sizes, files) {
        are_intact(files, digests) and (result is :passed(_)) == reproduces(files)
      }
    }
  }

  claim if succeeds and result is :passed(found) {
    every files: Contents {
      if files_hold(sizes, files) {
        found == shift_of(files.patch) and reproduces_in_place(files, found)
      }
    }
  }

  // No sound file is called damaged.
  claim if fails Damaged(found) {
    every files: Contents {
      if files_hold(sizes, files) { not is_intact(files, digests, found.file) }
    }
  }

  shift = measure_shift(sizes, digests.patch, chunk)
  if digest_of(:source, sizes.source, chunk) != digests.source { fail Damaged { file: :source } }
  if digest_of(:target, sizes.target, chunk) != digests.target { fail Damaged { file: :target } }
  if find_flaw(sizes, chunk) is some(flaw) { return :flawed(flaw) }
  :passed(shift else panic("a patch with no flaw has no invalid instruction"))
}
