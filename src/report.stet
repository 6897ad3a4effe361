// What a host reports.

const name_chars = ascii_set("abcdefghijklmnopqrstuvwxyz0123456789._-")

// The name of a host or a role. It has no capitals, so that it can be spelled in only one way.
pub type Name = Text where 1 <= it.size <= 253 and it.bytes.all(c => name_chars.has(c))

// Each host numbers its reports from 1, with snapshots and changes in one sequence.
pub type Number = Int where 1 <= it <= 1_000_000_000_000_000_000

expect Name.of("web-1.example") is not none
expect Name.of(each("", "Web1", "web 1", "wéb")) is none
