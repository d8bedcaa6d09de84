// Makes bytes for the tests, and works out their digests without the server's help.
import codec
import random
import sha256

// Random bytes, which are the same for the same size and seed.
pub fn noise(size: Size, seed: u64 = 1) -> List<u8> {
  var rng = random.new(seed)
  rng.bytes(size)
}

pub fn digest(bytes: [u8]) -> Text { codec.hex(sha256.sha256(bytes)) }
