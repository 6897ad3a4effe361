import random
import ./helpers { fleet_secret, signed }

const change = "report web1 7 1/1 2027-01-06T10:00:00Z change\n"

fn part_of(body: [u8]) -> Part? {
  opened = open(signed("web1", body), fleet_secret) else panic("the signature is right")
  expect opened.host == "web1" and opened.number == 7
  opened.part
}

test "a signature that openssl made is accepted" {
  signature = "1c06921f1e116d7d9b37b86915cd54f60d4f6544a943e038dd6a77c6261ee1e0"
  expect open("{signature}\n{change}", fleet_secret) is not none
}

test "a part of a snapshot is read" {
  body = "report web1 7 2/3 2027-01-06T11:00:00+01:00 snapshot web\nset motd  a b \nset x\nunset y"
  expect part_of(body) == Part {
    header: Header {
      time: time.parse("2027-01-06T10:00:00Z") else panic("it's a time"),
      kind: :snapshot("web"),
      part_count: 3,
    },
    position: 2,
    edits: [
      Edit { setting: "motd", value: " a b " },
      Edit { setting: "x", value: "" },
      Edit { setting: "y", value: none },
    ],
  }
}

test "a host can't sign for another" { expect open(signed("web2", change), fleet_secret) is none }

test "a datagram that was altered or cut short is ignored" {
  whole = signed("web1", "{change}set a 1\n")
  for at in 0..whole.size {
    var altered = copy whole
    altered[at] ^= 1
    expect open(altered, fleet_secret) is none
    expect open(whole[..at], fleet_secret) is none
  }
}

test "a signed datagram with a bad header has a number but no part" {
  rest = each(
    "",
    "0/1 2027-01-06T10:00:00Z change",
    "2/1 2027-01-06T10:00:00Z change",
    "1/1001 2027-01-06T10:00:00Z change",
    "1/1 yesterday change",
    "1/1 2027-01-06T10:00:00Z snapshot",
    "1/1 2027-01-06T10:00:00Z change web",
  )
  expect part_of("report web1 7 {rest}") is none
}

test "whatever follows its host and number, a signed datagram counts" (rest: List<u8>) {
  for cut in "report web1 7 ".size..=change.size { _ = part_of(concat([change[..cut], rest])) }
}

test "one bad line spoils the whole part" {
  expect part_of("{change}set a 1\n{each("put b 2", "set  2", "unset b 2", "unset", "")}\n") is none
  expect part_of(concat([change, "set a ", [0xff]])) is none
}

test "a datagram may have 8,192 bytes, and no more" {
  room = 8_192 - signed("web1", "{change}set a ").size
  expect part_of("{change}set a {"x".repeat(room)}") is not none
  expect part_of("{change}set a {"x".repeat(room + 1)}") is none
}

const headers: List<Text> = [
  "report web1 7 1/1 2027-01-06T10:00:00Z change",
  "report web1 7 2/3 2027-01-06T10:00:00Z snapshot web",
  "report web1 7 1/1 2027-01-06T10:00:00Z snapshot",
  "report web1 7",
]

const edit_lines: List<Text> = [
  "set a 1", "set a", "set a  b ", "set a b\rc", "unset a", "unset", "",
]

test "a signed datagram is read alike whichever of its lines end with CR LF" (seed: u32) {
  var rng = random.new(seed), plain = "", mixed = ""
  for index in 0..=rng.below(4) {
    choices = if index == 0 { headers } else { edit_lines }
    line = choices[rng.below(choices.size)]
    plain.add("{line}\n")
    mixed.add("{line}{["\n", "\r\n"][rng.below(2)]}")
  }

  signature = signed("web1", mixed)[..64]
  opened = open(concat([signature, each("\n", "\r\n"), mixed]), fleet_secret)
  expect opened is not none and opened == open(signed("web1", plain), fleet_secret)
}

test "nothing else may share the signature's line" {
  signature = signed("web1", change)[..64]
  expect open(concat([signature, each("\r\r\n", " \n", "\r \n", "\r"), change]), fleet_secret)
    is none
}
