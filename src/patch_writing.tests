// Writes patches for the tests, from README.md's description of the format.
pub type Instruction = copy_from(u64, u64) | insert(List<u8>)

pub fn encode(instructions: [Instruction]) -> List<u8> {
  var patch = copy "PAT1".bytes
  for instruction in instructions {
    match instruction {
      :copy_from(offset, length) => {
        patch.push('C')
        patch.put_be64(offset)
        patch.put_be64(length)
      }
      :insert(bytes) => {
        patch.push('I')
        patch.put_be64(u64(bytes.size))
        patch.extend(bytes)
      }
    }
  }

  patch
}

pub fn insert(text: Str) -> Instruction { :insert(copy text.bytes) }
