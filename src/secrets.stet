// The secrets that the relay hands out. It saves only their hashes.
import codec
import sha256

pub type Hash = [u8; 32]

pub fn generate() -> Text { codec.hex(Random.bytes(16)) }

// An id is no secret. It's random so that it says nothing about the others.
pub fn new_id() -> Text {
  claim any Random.bytes(_) returned drawn { result == codec.hex(drawn) }

  codec.hex(Random.bytes(8))
}

pub fn hash(secret: Str) -> Hash { sha256.sha256(secret) }
