// Works out the SHA-256 of a stored file a chunk at a time, so that memory doesn't grow with it.
import codec
import sha256

pub type ChunkSize = Size where it >= 1
pub const usual_chunk = 128 << 10

pub spec fn is_digest_of(hex: Str, contents: [u8]) -> Bool {
  hex == codec.hex_of(sha256.sha256_of(contents))
}

// Its user reads each chunk that it asks for, and adds that. It doesn't take a function to read
// with, since a claim about a file's contents can't follow the reads that are made in one.
pub type Hasher {
  pub readonly size: Size,
  pub readonly done: Size = 0,
  chunk: ChunkSize,
  hash: sha256.Sha256 = sha256.Sha256.new(),
}

pub fn Hasher.new(size: Size, chunk: ChunkSize = usual_chunk) -> Hasher { Hasher { size, chunk } }

// What it has been given so far is the beginning of `contents`.
pub spec fn Hasher.is_hashing(self, contents: [u8]) -> Bool {
  @done <= @size == contents.size and @hash.has_input(contents[..@done])
}

// Returns the offset and size of the chunk to add next, or none at the end of the file.
pub fn Hasher.next_chunk(self) -> (Size, Size)? {
  if @done < @size { (@done, min(@size - @done, @chunk)) } else { none }
}

pub fn Hasher.add(edit self, bytes: [u8]) {
  @hash.add(bytes)
  @done += bytes.size
}

// The digest, in hex.
pub fn Hasher.digest(self) -> Text { codec.hex(@hash.digest()) }
