// Checks and reads the datagrams that hosts send. README.md has their format.
must not panic

import codec
import sha256
import time
import ./report { Edit, Header, Kind, Name, Number, Part, PartNumber, Setting }

const max_size = 8_192

// A host's name as a datagram gives it. It's safe to repeat in a reply, but may not be a valid
// Name.
pub type WrittenName = Text where 1 <= it.size <= 253 and it.bytes.all(c => c is '!'..='~')

// A datagram that was signed with its host's key. `part` is none if it couldn't be read, which
// still shows that the host has used that number.
pub type Signed {
  pub readonly host: WrittenName,
  pub readonly number: Number,
  pub readonly part: Part?,
}

// Returns none unless the datagram names a host and a number, and has that host's signature.
pub fn open(bytes: [u8], fleet_secret: [u8]) -> Signed? {
  require fleet_secret.size > 0

  // All that follows the first line is signed, with the key of the host that it's taken to be from.
  claim if result is some(signed) {
    bytes.cut('\n') is (first, some(rest))
      and is_signed_by(signed.host, rest, first.strip_suffix("\r") else first, fleet_secret)
  }

  claim if result is some(signed) { bytes.size > 70 + signed.host.size }

  (signature_line, after_signature) = bytes.cut('\n')
  signature = signature_line.strip_suffix("\r") else signature_line
  body = try after_signature
  (first_line, edit_lines) = body.cut('\n')
  words = first_line.words().list()  // as bytes, so that a bad one spoils only its own word
  ["report", host_word, number_word, ..] = words[..] else return none
  host = try WrittenName.of(try host_word.utf8())
  number = try Number.of(try number_word.parse_digits(10))
  if not is_signed_by(host, body, signature, fleet_secret) { return none }

  part = if bytes.size <= max_size { parse_part(words[3..], edit_lines else []) } else { none }
  Signed { host, number, part }
}

// A host is given only its own key, so one that's broken into can't report for the others.
fn is_signed_by(host: WrittenName, body: [u8], signature: [u8], fleet_secret: [u8]) -> Bool {
  require fleet_secret.size > 0

  claim if result { signature.size == 64 }

  host_key = codec.hex(sha256.hmac(fleet_secret, host).to_send())
  sha256.hmac(host_key, body).matches(codec.from_hex(signature) else return false)
}

fn parse_part(words: [[u8]], edit_lines: [u8]) -> Part? {
  [fraction, time_word, ..] = words else return none
  (position_word, count_word) = fraction.cut('/')
  position = try PartNumber.of(try position_word.parse_digits(10))
  part_count = try PartNumber.of(try (try count_word).parse_digits(10))
  if position > part_count { return none }

  header = Header { time: try time.parse(time_word), kind: try parse_kind(words[2..]), part_count }
  var edits = List<Edit>()
  for line in (try edit_lines.utf8()).lines() { edits.push(try parse_edit(line)) }

  Part { header, position, edits }
}

fn parse_kind(words: [[u8]]) -> Kind? {
  match words {
    ["snapshot", role] => :snapshot(try Name.of(try role.utf8()))
    ["change"] => :change
    else => none
  }
}

// A value is the rest of its line, exactly as it's written.
fn parse_edit(line: Str) -> Edit? {
  if line.strip_prefix("unset ") is some(name) {
    return Edit { setting: try Setting.of(name), value: none }
  }

  (name, value) = (try line.strip_prefix("set ")).cut(' ')
  Edit { setting: try Setting.of(name), value: value else "" }
}
