import ./helpers { terms_between }

fn scope_of(line: Str) -> Scope? {
  :waive(terms) = try parse(line) else return none
  terms.scope
}

test "a waiver's times are optional" {
  (from, until) = ("from 2027-01-01T01:01:00+01:00", "until 2027-01-01T00:02:00Z")
  expect parse(" ignore  web\t* \"expected\" ") == :waive(terms_between(none, none))
  expect parse("ignore web * {from} \"expected\"") == :waive(terms_between(1, none))
  expect parse("ignore web * {until} \"expected\"") == :waive(terms_between(none, 2))
  expect parse("ignore web * {from} {until} \"expected\"") == :waive(terms_between(1, 2))
}

test scope_of {
  `ignore web net/* "x"`                        => :ignore(:prefix("net/"))
  `ignore web a*b "x"`                          => :ignore(:exact("a*b"))
  `ignore web a** "x"`                          => :ignore(:prefix("a*"))
  `ignore web "a "x"`                           => :ignore(:exact(`"a`))
  `ignore web from "x at 2027-01-01T00:00:00Z"` => :ignore(:exact("from"))
  `accept web * a* absent "x"`                  => :accept(:prefix(""), "a*", none)
  `accept web eu1 until "absent" "x"`           => :accept(:exact("eu1"), "until", "absent")
  `accept web eu* a "" "x"`                     => :accept(:prefix("eu"), "a", "")
  `accept web eu* a " \"  \u00e9\\" "x"`        => :accept(:prefix("eu"), "a", ` "  é\`)
}

test "a command with a bad form isn't read" {
  for line in [
    "",
    `ignore web a`,
    `ignore web "x"`,
    `ignore web a ""`,
    `ignore web a x`,
    `ignore web a x"`,
    `ignore web a "x`,
    `ignore web a "x\"`,
    `ignore web a "\x"`,
    `ignore web a "x" "y"`,
    `ignore Web a "x"`,
    `ignore web* a "x"`,
    `ignore web é* "x"`,
    `ignore web a from noon "x"`,
    `ignore web a "x" at 2027-01-01T00:00:00Z`,
    `ignore web a at 2027-01-01T00:00:00Z "x"`,
    `ignore web a until 2027-01-02T00:00:00Z from 2027-01-01T00:00:00Z "x"`,
    `accept web eu1 a yes "x"`,
    `accept web eu1 a null "x"`,
    `accept web eu1 a "x"`,
    `accept web eu1 a "1""x"`,
    `accept web eu1 a absent"x"`,
    `accept web e*u a "1" "x"`,
    `accept web EU* a "1" "x"`,
    `accept web ** a "1" "x"`,
    `withdraw`,
    `withdraw -1`,
    `withdraw +1`,
    `withdraw one`,
    `withdraw 1 2`,
  ] {
    expect (line, parse(line)) == (line, none)
  }
}

expect parse("withdraw 12") == :withdraw(12)
expect parse("withdraw {each("0", "99999999999999999999")}") == :withdraw(none)

test "any value can be accepted, for any reason" (value: Text, reason: Reason) {
  expect parse("accept web a b {json.quote(value)} {json.quote(reason)}") == :waive(Terms {
    ..terms_between(none, none),
    scope: :accept(:exact("a"), "b", value),
    reason,
  })
}
