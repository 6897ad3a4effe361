// Helpers that several modules' tests share.
import codec
import sha256

pub const fleet_secret = "a secret for the whole fleet"

// Returns the datagram that `host` would send, with its signature.
pub fn signed(host: Str, body: [u8]) -> List<u8> {
  key = codec.hex(sha256.hmac(fleet_secret, host).to_send())
  concat([codec.hex(sha256.hmac(key, body).to_send()), "\n", body])
}
