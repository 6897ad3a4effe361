import ./helpers { minute, part_at }
import ./report { Kind, Number }

fn add(edit register: Register, host: Name, number: Number, at: Int, kind: Kind, edits: Str) {
  expect register.receive(host, number, part_at(at, kind, edits), minute(1000)) == :saved(1)
}

// Asks about the given minute, or else about the latest reports.
fn ask(register: Register, line: Str, at: Int? = none) -> List<Text> {
  suffix = if at is some(n) { " at {minute(n)}" } else { "" }
  answer(register, question.parse("{line}{suffix}") else panic("it's a question"))
}

// ## Settings

test "settings are rebuilt for any past time" {
  var register = Register.new()
  add(edit register, "a", 1, 10, :snapshot("web"), "y=1 x=1")
  add(edit register, "a", 2, 20, :change, "x=2")
  add(edit register, "a", 3, 20, :change, "x=3 y")
  add(edit register, "a", 4, 30, :snapshot("db"), "z=1")
  expect ask(register, "settings a", 9) == ["a - uncertain no-snapshot"]
  expect ask(register, "settings a", each(10, 19)) == ["a web certain", `set x "1"`, `set y "1"`]
  expect ask(register, "settings a", each(20, 29)) == ["a web certain", `set x "3"`]
  expect ask(register, "settings a") == ["a db certain", `set z "1"`]
  expect ask(register, "settings b") fails :unknown_host
}

test "a host is uncertain until its gap is filled" {
  var register = Register.new()
  add(edit register, "a", 1, 10, :snapshot("web"), "x=1")
  add(edit register, "a", 3, 30, :change, "y=1")
  expect ask(register, "hosts", each(10, 29, 30)) == ["a web uncertain missing 2"]

  add(edit register, "a", 2, 20, :change, "x=2 y=0")
  expect ask(register, "hosts", each(10, 29, 30)) == ["a web certain"]
  expect ask(register, "settings a") == ["a web certain", `set x "2"`, `set y "1"`]
}

test "a newer snapshot makes a host certain from then on, and an older one doesn't" {
  var register = Register.new()
  add(edit register, "a", 2, 10, :snapshot("web"), "x=1")
  add(edit register, "a", 5, 30, :change, "y=1")
  add(edit register, "a", 1, 5, :snapshot("web"), "x=0")
  expect ask(register, "hosts") == ["a web uncertain missing 3-4"]

  add(edit register, "a", 6, 40, :snapshot("web"), "x=2")
  expect ask(register, "hosts") == ["a web certain"]
  expect ask(register, "hosts", 39) == ["a web uncertain missing 3-4"]
  expect ask(register, "hosts", 9) == ["a web certain"]
}

test "a change that was refused is a missing change" {
  var register = Register.new()
  add(edit register, "a", 1, 10, :snapshot("web"), "x=1")
  refused = each(none, part_at(9, :change, "x=2"), part_at(2000, :change, "x=2"))
  expect register.receive("a", 2, refused, minute(1000)) is :refused(_, _)
  expect ask(register, "hosts") == ["a web uncertain missing 2"]
}
