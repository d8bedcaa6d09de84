// What it means to apply a patch, for the claims on `judge`. This works on whole files, and
// calls nothing of the verifier's.
part of verifier

// Returns what these instructions make, or none if one is malformed or copies from outside
// `source`.
pub spec fn output_of(instructions: [u8], source: [u8]) -> [u8]? {
  decreases instructions.size

  if instructions.size == 0 { return instructions }
  if instructions[0] == 'C' and instructions.size >= 17 {
    offset = big_endian(instructions[1..9])
    length = big_endian(instructions[9..17])
    if offset + length > source.size { return none }
    return source[offset..offset + length] + try output_of(instructions[17..], source)
  }

  if instructions[0] == 'I' and instructions.size >= 9 {
    end = 9 + big_endian(instructions[1..9])
    if end > instructions.size { return none }
    return instructions[9..end] + try output_of(instructions[end..], source)
  }

  none
}

pub data Contents { patch: List<u8>, source: List<u8>, target: List<u8> }

pub spec fn reproduces(files: Contents) -> Bool {
  files.patch.size >= 4
    and files.patch[..4] == "PAT1".bytes
    and output_of(files.patch[4..], files.source) == some(files.target)
}

// The shift that these instructions need, if their output begins at `made`.
pub spec fn shift_from(instructions: [u8], made: Int) -> Int {
  decreases instructions.size
  claim result >= 0

  if instructions.size >= 17 and instructions[0] == 'C' {
    offset = big_endian(instructions[1..9])
    length = big_endian(instructions[9..17])
    later = shift_from(instructions[17..], made + length)
    return if length > 0 { max(made - offset, later) } else { later }
  }

  if instructions.size >= 9 and instructions[0] == 'I' {
    length = big_endian(instructions[1..9])
    if 9 + length <= instructions.size {
      return shift_from(instructions[9 + length..], made + length)
    }
  }

  0
}

pub spec fn shift_of(patch: [u8]) -> Int {
  if patch.size < 4 { 0 } else { shift_from(patch[4..], 0) }
}

pub spec fn is_intact(files: Contents, digests: Digests, file: FileRole) -> Bool {
  match file {
    :patch => is_digest_of(digests.patch, files.patch)
    :source => is_digest_of(digests.source, files.source)
    :target => is_digest_of(digests.target, files.target)
  }
}

pub spec fn are_intact(files: Contents, digests: Digests) -> Bool {
  is_intact(files, digests, :patch)
    and is_intact(files, digests, :source)
    and is_intact(files, digests, :target)
}

pub spec fn Sizes.of(self, file: FileRole) -> Int {
  match file {
    :patch => @patch
    :source => @source
    :target => @target
  }
}

// Each read of this file so far has returned the right part of `contents`.
pub spec fn file_holds(role: FileRole, contents: [u8]) -> Bool {
  every PatchFiles.read(file, at, count) returned answer {
    if file == role and answer is :ok(bytes) {
      at + count <= contents.size and bytes == contents[at..at + count]
    }
  }
}

pub spec fn have_sizes(files: Contents, sizes: Sizes) -> Bool {
  sizes.patch == files.patch.size
    and sizes.source == files.source.size
    and sizes.target == files.target.size
}

pub spec fn files_hold(sizes: Sizes, files: Contents) -> Bool {
  have_sizes(files, sizes)
    and file_holds(:patch, files.patch)
    and file_holds(:source, files.source)
    and file_holds(:target, files.target)
}
