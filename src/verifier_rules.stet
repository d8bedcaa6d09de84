// What it means to apply a patch, for the claims on `judge`. This works on whole files, and
// calls nothing of the verifier's.
part of verifier

// Returns what these instructions make, or none if one is malformed or copies from outside
// `source`.
pub spec fn output_of(instructions: [u8], source: [u8]) -> [u8]? {
  decreases instructions.size

  if instructions.size == 0 { return instructions }
  if instructions[0] == 'C' and instructions.size >= 17 {
    offset = big_endian(instructions[1..9])
    length = big_endian(instructions[9..17])
    if offset + length > source.size { return none }
    return source[offset..offset + length] + try output_of(instructions[17..], source)
  }

  if instructions[0] == 'I' and instructions.size >= 9 {
    end = 9 + big_endian(instructions[1..9])
    if end > instructions.size { return none }
    return instructions[9..end] + try output_of(instructions[end..], source)
  }

  none
}

pub data Contents { patch: List<u8>, source: List<u8>, target: List<u8> }

pub spec fn reproduces(files: Contents) -> Bool {
  files.patch.size >= 4
    and files.patch[..4] == "PAT1".bytes
    and output_of(files.patch[4..], files.source) == some(files.target)
}

pub spec fn is_digest_of(hex: Str, contents: [u8]) -> Bool {
  hex == codec.hex_of(sha256.sha256_of(contents))
}

pub spec fn is_intact(files: Contents, digests: Digests, file: FileRole) -> Bool {
  match file {
    :patch => is_digest_of(digests.patch, files.patch)
    :source => is_digest_of(digests.source, files.source)
    :target => is_digest_of(digests.target, files.target)
  }
}

pub spec fn are_intact(files: Contents, digests: Digests) -> Bool {
  is_intact(files, digests, :patch)
    and is_intact(files, digests, :source)
    and is_intact(files, digests, :target)
}

pub spec fn Sizes.of(self, file: FileRole) -> Int {
  match file {
    :patch => @patch
    :source => @source
    :target => @target
  }
}

// Each read of this file so far has returned the right part of `contents`.
pub spec fn file_holds(role: FileRole, contents: [u8]) -> Bool {
  every PatchFiles.read(file, at, count) returned answer {
    if file == role and answer is :ok(bytes) {
      at + count <= contents.size and bytes == contents[at..at + count]
    }
  }
}

pub spec fn files_hold(sizes: Sizes, files: Contents) -> Bool {
  sizes.patch == files.patch.size
    and file_holds(:patch, files.patch)
    and sizes.source == files.source.size
    and file_holds(:source, files.source)
    and sizes.target == files.target.size
    and file_holds(:target, files.target)
}
