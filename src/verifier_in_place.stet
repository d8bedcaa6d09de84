// What a launcher does to patch in place, and why a patch's shift makes that safe.
part of verifier

// Copies inside the file, one byte after another. Returns none if it would go outside.
spec fn after_copy(file: [u8], from: Int, to: Int, length: Int) -> [u8]? {
  decreases length

  if length <= 0 { return file }
  if not (0 <= from < file.size and 0 <= to < file.size) { return none }
  after_copy(file[..to] + [file[from]] + file[to + 1..], from + 1, to + 1, length - 1)
}

// Follows these instructions, writing from `made` on, and then cuts the file. Returns none if one
// is malformed, or if the file would have to grow.
spec fn patched_in_place(file: [u8], instructions: [u8], shift: Int, made: Int) -> [u8]? {
  decreases instructions.size

  if not 0 <= made <= file.size { return none }
  if instructions.size == 0 { return file[..made] }
  if instructions[0] == 'C' and instructions.size >= 17 {
    offset = big_endian(instructions[1..9])
    length = big_endian(instructions[9..17])
    written = try after_copy(file, offset + shift, made, length)
    return patched_in_place(written, instructions[17..], shift, made + length)
  }

  if instructions[0] == 'I' and instructions.size >= 9 {
    length = big_endian(instructions[1..9])
    if 9 + length > instructions.size or made + length > file.size { return none }
    written = file[..made] + instructions[9..9 + length] + file[made + length..]
    return patched_in_place(written, instructions[9 + length..], shift, made + length)
  }

  none
}

// Take a file that's as long as a route allows for, with the source moved `shift` along it and
// anything at all in the rest. Patching it in place leaves the target.
pub spec fn reproduces_in_place(files: Contents, shift: Int) -> Bool {
  files.patch.size >= 4 and shift >= 0 and every file: List<u8> {
    if file.size == max(files.target.size, shift + files.source.size)
        and file[shift..shift + files.source.size] == files.source {
      patched_in_place(file, files.patch[4..], shift, 0) == some(files.target)
    }
  }
}

// A copy that doesn't read behind where it writes never meets its own output.
proof fn copy_reads_old_bytes(file: [u8], from: Int, to: Int, length: Int) {
  require 0 <= to <= from, length >= 0, from + length <= file.size
  decreases length
  claim after_copy(file, from, to, length)
    == some(file[..to] + file[from..from + length] + file[to + length..])

  if length > 0 {
    copy_reads_old_bytes(file[..to] + [file[from]] + file[to + 1..], from + 1, to + 1, length - 1)
  }
}

// From `made` on, the file still has the shifted source.
spec fn keeps_source(file: [u8], source: [u8], shift: Int, made: Int) -> Bool {
  0 <= shift <= file.size - source.size
    and every at in max(made, shift)..shift + source.size { file[at] == source[at - shift] }
}

proof fn in_place_makes_the_same_output(
  file: [u8],
  instructions: [u8],
  source: [u8],
  output: [u8],
  shift: Int,
  made: Int,
) {
  require output_of(instructions, source) == some(output), 0 <= made <= file.size - output.size
  require shift >= shift_from(instructions, made), keeps_source(file, source, shift, made)
  decreases instructions.size
  claim patched_in_place(file, instructions, shift, made) == some(file[..made] + output)

  if instructions.size == 0 { return }
  is_copy = instructions[0] == 'C'
  length = big_endian(if is_copy { instructions[9..17] } else { instructions[1..9] })
  rest = instructions[if is_copy { 17 } else { 9 + length }..]
  written = file[..made] + output[..length] + file[made + length..]
  if is_copy {
    offset = big_endian(instructions[1..9])
    if length > 0 { copy_reads_old_bytes(file, offset + shift, made, length) }
  }

  in_place_makes_the_same_output(written, rest, source, output[length..], shift, made + length)
}

proof fn its_shift_is_enough(files: Contents) {
  require reproduces(files)
  claim reproduces_in_place(files, shift_of(files.patch))

  shift = shift_of(files.patch)
  prove every file: List<u8> {
    if file.size == max(files.target.size, shift + files.source.size)
        and file[shift..shift + files.source.size] == files.source {
      patched_in_place(file, files.patch[4..], shift, 0) == some(files.target)
    }
  } by {
    in_place_makes_the_same_output(file, files.patch[4..], files.source, files.target, shift, 0)
  }
}
