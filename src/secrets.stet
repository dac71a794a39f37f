// The secrets that the relay hands out. It saves only their hashes.
import codec
import sha256

pub type Hash = [u8; 32]

pub fn generate() -> Text { codec.hex(Random.bytes(16)) }

pub fn hash(secret: Str) -> Hash { sha256.sha256(secret) }
