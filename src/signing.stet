// A datagram's sender can be forged, so each one begins with an HMAC-SHA-256 of its text, in hex,
// and then a space.
import codec
import settings
import sha256
import server/config

const min_key_size = 16

pub type Signer { key: settings.Secret }

pub fn from_env() -> Signer {
  key = settings.secret("REPORT_KEY") else fail config.exit_error(2, "REPORT_KEY isn't set")
  if key.expose().size < min_key_size {
    fail config.exit_error(2, "REPORT_KEY needs at least {min_key_size} bytes")
  }

  Signer { key }
}

pub fn Signer.sign(self, text: Str) -> Text {
  "{codec.hex(sha256.hmac(@key.expose(), text).to_send())} {text}"
}

// Returns the datagram's text, if it was signed with this key.
pub fn Signer.verify(self, datagram: [u8]) -> Text? {
  (signature, rest) = (try datagram.utf8()).cut(' ')
  text = try rest
  if sha256.hmac(@key.expose(), text).matches(try codec.from_hex(signature)) { text } else { none }
}
