// What a host reports.

const name_chars = ascii_set("abcdefghijklmnopqrstuvwxyz0123456789._-")

// The name of a host or a role. It has no capitals, so that it can be spelled in only one way.
pub type Name = Text where 1 <= it.size <= 253 and it.bytes.all(c => name_chars.has(c))

// The name of a setting. A package is a setting too, whose value is its version.
pub type Setting = Text where 1 <= it.size <= 512 and it.bytes.all(c => c is '!'..='~')

// Each host numbers its reports from 1, with snapshots and changes in one sequence.
pub type Number = Int where 1 <= it <= 1_000_000_000_000_000_000

pub type PartNumber = Int where 1 <= it <= 1_000

// Gives a setting a value, or removes it if `value` is none.
pub data Edit { setting: Setting, value: Text? }

// A snapshot's edits start from no settings at all, and a change's from the report before it.
pub type Kind = snapshot(role: Name) | change

// What all the parts of one report have in common. `time` is by the host's own clock.
pub data Header { time: Moment, kind: Kind, part_count: PartNumber }

// As much of a report as came in one datagram.
pub data Part { header: Header, position: PartNumber, edits: List<Edit> }
  where position <= header.part_count

// A report whose parts have been joined. `edits` is none until all of them have arrived.
pub data Report { number: Number, time: Moment, kind: Kind, edits: List<Edit>? }

expect Name.of("web-1.example") is not none
expect Name.of(each("", "Web1", "web 1", "wéb")) is none
expect Setting.of("package/libstdc++6:amd64") is not none
expect Setting.of(each("", "two words", "bell\u{7}")) is none
