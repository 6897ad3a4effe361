// Helpers that several modules' tests share.
import codec
import sha256
import ./report { Edit, Header, Kind, Name, Number, Part, PartNumber, Report, Setting }
import ./waiver { Act, Terms }

pub const fleet_secret = "a secret for the whole fleet"

// Returns the datagram that `host` would send, with its signature.
pub fn signed(host: [u8], body: [u8], secret: [u8] = fleet_secret) -> List<u8> {
  key = codec.hex(sha256.hmac(secret, host).to_send())
  concat([codec.hex(sha256.hmac(key, body).to_send()), "\n", body])
}

// Tests count time in minutes from the start of 2027.
pub fn minute(n: Int) -> Moment { Moment.from_seconds(1_798_761_600) + 1m * n }

// Reads edits written as "a=1 b", which sets a and removes b.
pub fn edits_of(text: Str) -> List<Edit> {
  text.words().map(word => {
    (name, value) = word.cut('=')
    Edit { setting: Setting(name), value }
  })
}

pub fn part_at(
  at_minute: Int,
  kind: Kind,
  edits: Str,
  position: PartNumber = 1,
  part_count: PartNumber = 1,
) -> Part {
  header = Header { time: minute(at_minute), kind, part_count }
  Part { header, position, edits: edits_of(edits) }
}

// These reports are dated by their numbers.
pub fn snapshot(number: Number, edits: Str, role: Name = "web") -> Report {
  Report { number, time: minute(number), kind: :snapshot(role), edits: edits_of(edits) }
}

pub fn change(number: Number, edits: Str) -> Report {
  Report { number, time: minute(number), kind: :change, edits: edits_of(edits) }
}

pub fn partial(report: Report) -> Report { Report { ..report, edits: none } }

// Terms that ignore every setting in the role web, between two minutes.
pub fn terms_between(from: Int?, until: Int?) -> Terms {
  Terms {
    role: "web",
    scope: :ignore(:prefix("")),
    from: from.map(n => minute(n)),
    until: until.map(n => minute(n)),
    reason: "expected",
  }
}

pub fn act(administrator: Str, at_minute: Int) -> Act {
  Act { administrator, time: minute(at_minute) }
}
