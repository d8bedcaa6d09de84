// What the verifier maintains as it goes through a patch.
part of verifier

// The window's bytes are a part of `contents`.
spec fn Window.shows(self, contents: [u8]) -> Bool {
  @size == contents.size
    and @start + @bytes.size <= contents.size
    and @bytes == contents[@start..@start + @bytes.size]
}

spec fn Window.is_on_same_file(self, other: Window) -> Bool {
  @file == other.file and @size == other.size
}

// `decoded` says what the instruction at `at` does.
spec fn describes(decoded: Decoded, patch: [u8], at: Int, source: [u8]) -> Bool {
  if not 0 <= at < patch.size { return false }
  :valid(instruction) = decoded else return output_of(patch[at..], source) is none
  origin = if instruction.origin is :source { source } else { patch }
  if instruction.from + instruction.length > origin.size
      or not at < instruction.next <= patch.size {
    return false
  }

  added = origin[instruction.from..instruction.from + instruction.length]
  rest =
    output_of(patch[instruction.next..], source) else return output_of(patch[at..], source) is none
  output_of(patch[at..], source) == some(added + rest)
}

// The instructions from `at` on make the target's bytes from `made` on.
spec fn makes_rest(files: Contents, at: Int, made: Int) -> Bool {
  0 <= at <= files.patch.size
    and 0 <= made <= files.target.size
    and output_of(files.patch[at..], files.source) == some(files.target[made..])
}

// The instruction adds the target's next bytes, and those after it make the rest.
spec fn goes_on(files: Contents, decoded: Decoded, made: Int) -> Bool {
  :valid(instruction) = decoded else return false
  origin = if instruction.origin is :source { files.source } else { files.patch }
  (from, length) = (instruction.from, instruction.length)
  from + length <= origin.size
    and 0 <= made <= files.target.size - length
    and origin[from..from + length] == files.target[made..made + length]
    and makes_rest(files, instruction.next, made + length)
}

// A right patch's shift is the larger of the scan's and that of the instructions that remain.
spec fn is_on_course(scan: Scan?, files: Contents) -> Bool {
  if not reproduces(files) { return true }
  so_far = scan else return false
  makes_rest(files, so_far.at, so_far.made)
    and shift_of(files.patch)
      == max(so_far.shift, shift_from(files.patch[so_far.at..], so_far.made))
}

// `instruction` is all that the one at `at` adds to the shift.
spec fn tells_shift(instruction: Instruction, patch: [u8], at: Int, made: Int) -> Bool {
  if not 0 <= at < instruction.next <= patch.size { return false }
  own = if instruction.origin is :source and instruction.length > 0 {
    made - instruction.from
  } else {
    0
  }

  shift_from(patch[at..], made)
    == max(own, shift_from(patch[instruction.next..], made + instruction.length))
}

spec fn Window.covers_instruction(self, at: Int) -> Bool {
  @start <= at and min(at + copy_size, @size) <= @start + @bytes.size
}

// The scan has finished, or its next instruction may need bytes from `end` on.
spec fn has_reached(scan: Scan, end: Int, size: Int) -> Bool {
  scan.at >= size or end < min(scan.at + copy_size, size)
}
