// Tells one version of a file from another, without keeping its contents.
import cores
import io
import sha256

// With `stat`, a file that was written again with the same contents is a new version too.
pub data Fingerprint { stat: io.Stat?, digest: [u8; 32] }

// Returns none if it's canceled.
pub fn digest_of(bytes: [u8]) -> [u8; 32]? { cores.compute(() => sha256.sha256(bytes)) }
