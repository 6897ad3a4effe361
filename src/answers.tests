import tasks
import ./command
import ./helpers { act, minute, part_at }
import ./report { Kind, Number }

fn add(edit register: Register, host: Name, number: Number, at: Int, kind: Kind, edits: Str) {
  expect register.receive(host, number, part_at(at, kind, edits), minute(1000)) == :saved(1)
}

fn reuse(edit register: Register, host: Name, number: Number, at: Int) {
  other = part_at(at, :change, "other=1")
  expect register.receive(host, number, other, minute(1000)) is :refused(:conflict, _)
}

// Asks about the given minute, or else about the latest reports. The clock is at minute 1000.
fn ask(
  register: Register,
  line: Str,
  at: Int? = none,
  silent_after: Duration? = none,
) -> List<Text> {
  suffix = if at is some(n) { " at {minute(n)}" } else { "" }
  asked = question.parse("{line}{suffix}") else panic("it's a question")
  answer(register, asked, minute(1000), silent_after)
}

// ## Settings

test "settings are rebuilt for any past time" {
  var register = Register.new()
  add(edit register, "a", 1, 10, :snapshot("web"), "y=1 x=1")
  add(edit register, "a", 2, 20, :change, "x=2")
  add(edit register, "a", 3, 20, :change, "x=3 y")
  add(edit register, "a", 4, 30, :snapshot("db"), "z=1")
  expect ask(register, "settings a", 9) == ["a - uncertain no-snapshot"]
  expect ask(register, "settings a", each(10, 19)) == ["a web certain", `set x "1"`, `set y "1"`]
  expect ask(register, "settings a", each(20, 29)) == ["a web certain", `set x "3"`]
  expect ask(register, "settings a") == ["a db certain", `set z "1"`]
  expect ask(register, "settings b") fails :unknown_host
}

test "a host is uncertain until its gap is filled" {
  var register = Register.new()
  add(edit register, "a", 1, 10, :snapshot("web"), "x=1")
  add(edit register, "a", 3, 30, :change, "y=1")
  expect ask(register, "hosts", each(10, 29, 30)) == ["a web uncertain missing 2"]

  add(edit register, "a", 2, 20, :change, "x=2 y=0")
  expect ask(register, "hosts", each(10, 29, 30)) == ["a web certain"]
  expect ask(register, "settings a") == ["a web certain", `set x "2"`, `set y "1"`]
}

test "a newer snapshot makes a host certain from then on, and an older one doesn't" {
  var register = Register.new()
  add(edit register, "a", 2, 10, :snapshot("web"), "x=1")
  add(edit register, "a", 5, 30, :change, "y=1")
  add(edit register, "a", 1, 5, :snapshot("web"), "x=0")
  expect ask(register, "hosts") == ["a web uncertain missing 3-4"]

  add(edit register, "a", 6, 40, :snapshot("web"), "x=2")
  expect ask(register, "hosts") == ["a web certain"]
  expect ask(register, "hosts", 39) == ["a web uncertain missing 3-4"]
  expect ask(register, "hosts", 9) == ["a web certain"]
}

test "a change that was refused is a missing change" {
  var register = Register.new()
  add(edit register, "a", 1, 10, :snapshot("web"), "x=1")
  refused = each(none, part_at(9, :change, "x=2"), part_at(2000, :change, "x=2"))
  expect register.receive("a", 2, refused, minute(1000)) is :refused(_, _)
  expect ask(register, "hosts") == ["a web uncertain missing 2"]
}

test "missing reports are listed even if none has been saved by then" {
  var register = Register.new()
  expect register.receive("a", 2, none, minute(1000)) is :refused(_, _)
  expect ask(register, "hosts") == ["a - uncertain no-snapshot missing 1-2"]

  add(edit register, "a", 2, 10, :snapshot("web"), "x=1")
  expect ask(register, "hosts", 9) == ["a - uncertain no-snapshot missing 1"]
}

test "a host that reuses its numbers is uncertain, until it sends a new snapshot" {
  var register = Register.new()
  add(edit register, "web1", 1, 10, :snapshot("web"), "a=1")
  reinstalled = part_at(20, :snapshot("web"), "a=2")
  expect register.receive("web1", 1, reinstalled, minute(1000)) == :refused(:conflict, 1)
  add(edit register, "web1", 2, 30, :change, "b=1")
  expect ask(register, "settings web1")
    == ["web1 web uncertain conflict 1", `set a "1"`, `set b "1"`]

  add(edit register, "web1", 3, 40, :snapshot("web"), "a=2 b=1")
  expect ask(register, "settings web1") == ["web1 web certain", `set a "2"`, `set b "1"`]
}

test "the numbers whose conflicts hold are listed in runs, after those that are missing" {
  var register = Register.new()
  add(edit register, "a", 1, 10, :snapshot("web"), "x=1")
  for number in [2, 3, 4, 5, 6, 8] { add(edit register, "a", number, 10, :change, "") }
  for (number, at) in [(5, 20), (3, 21), (1, 22), (3, 23), (2, 24)] {
    reuse(edit register, "a", number, at)
  }

  expect ask(register, "hosts") == ["a web uncertain missing 7 conflict 1-3,5"]
  expect ask(register, "hosts", 21) == ["a web uncertain missing 7 conflict 3,5"]
  expect ask(register, "hosts", 19) == ["a web uncertain missing 7"]
}

test "each conflict lasts until a snapshot that's both higher and no earlier" {
  var register = Register.new()
  for number in 1..=4 {
    add(edit register, "a", number, 10 * number, :snapshot("web"), "x=1")
  }

  reuse(edit register, "a", 3, 5)
  reuse(edit register, "a", 1, 25)
  expect ask(register, "hosts", 4) == ["a - uncertain no-snapshot"]
  expect ask(register, "hosts", 5) == ["a - uncertain no-snapshot conflict 3"]
  expect ask(register, "hosts", 29) == ["a web uncertain conflict 1,3"]
  expect ask(register, "hosts", each(30, 39)) == ["a web uncertain conflict 3"]
  expect ask(register, "hosts", 40) == ["a web certain"]

  reuse(edit register, "a", 1, 41)
  expect ask(register, "history a x") == [
    "2027-01-01T00:05:00Z - uncertain",
    "2027-01-01T00:10:00Z web uncertain",
    `2027-01-01T00:40:00Z web "1"`,
    "2027-01-01T00:41:00Z web uncertain",
  ]
}

test "a setting's history has its changes and the host's gaps, and nothing else" {
  var register = Register.new()
  add(edit register, "a", 1, 10, :snapshot("web"), "x=1")
  add(edit register, "a", 2, 11, :change, "y=1")
  add(edit register, "a", 3, 12, :change, "x=9")
  add(edit register, "a", 4, 12, :change, "x=2")
  add(edit register, "a", 5, 13, :snapshot("web"), "x=2")
  add(edit register, "a", 7, 20, :change, "x=3")
  add(edit register, "a", 8, 30, :snapshot("db"), "")
  all = ask(register, "history a x")
  expect all == [
    `2027-01-01T00:10:00Z web "1"`,
    `2027-01-01T00:12:00Z web "2"`,
    "2027-01-01T00:13:00Z web uncertain",
    "2027-01-01T00:30:00Z db absent",
  ]
  expect ask(register, "history a x", 13) == all[..3]
  expect ask(register, "history a x", 9).is_empty()
  expect ask(register, "history b x") fails :unknown_host
}

// The register reads a long history a thousand reports at a time.
test "in a long run of empty changes, each edit and each gap is seen, wherever it falls" {
  (edited, lost) = (each(999, 1_000, 1_001, 1_002, 1_003), 2_001)
  var register = Register.new()
  add(edit register, "a", 1, 0, :snapshot("web"), "x=1")
  for number in 2..=2_100 {
    edits = if number == edited { "x=2" } else if number == 2_100 { "y=1" } else { "" }
    if number != lost { add(edit register, "a", number, number / 3, :change, edits) }
  }

  expect ask(register, "settings a") == ["a web uncertain missing 2001", `set x "2"`, `set y "1"`]
  expect ask(register, "history a x") == [
    `2027-01-01T00:00:00Z web "1"`,
    "{wording.moment(minute(edited / 3))} web \"2\"",
    "2027-01-01T11:06:00Z web uncertain",
  ]
}

// ## Roles

// The hosts are a, b, c and so on, and each has a snapshot in the role web at minute 10.
fn fleet(snapshots: [Str]) -> Register {
  var register = Register.new()
  for index, edits in snapshots {
    add(edit register, Name("abcdefgh"[index..index + 1]), 1, 10, :snapshot("web"), edits)
  }

  register
}

test "normal lists what prevails or is split, and leaves out what's normally absent" {
  register = fleet(["z=1 x=1 y=1", "z=1 x=1 y=2 stray=1", "z=2 x=1", "z=2 x=2", "z=3 x=1 y=2"])
  expect ask(register, "normal web") == [
    "role web voters 5 uncertain 0",
    `normal x "1" votes 4/5`,
    `split y "2" absent votes 2/5`,
    `split z "1" "2" votes 2/5`,
  ]
  expect ask(register, "normal web", 9) == ["role web voters 0 uncertain 0"]
  expect ask(register, "normal we") fails :unknown_role
}

test "hosts that deviate in the same way are grouped, with the largest group first" {
  register = fleet(["x=2 y=1", "x=2", "x=1", "x=2", "x=1", "x=1", "x=1", ""])
  expect ask(register, "drift web") == [
    "role web voters 8 uncertain 0",
    "group b d",
    `  differs x "2" votes 3/8 normal "1" votes 4/8`,
    "group a",
    `  differs x "2" votes 3/8 normal "1" votes 4/8`,
    `  differs y "1" votes 1/8 normal absent votes 7/8`,
    "group h",
    `  differs x absent votes 1/8 normal "1" votes 4/8`,
  ]
}

test "a host's vote is withdrawn while it's uncertain, which can leave a split" {
  var register = fleet(["x=1", "x=1", "x=2"])
  before = ask(register, "drift web")
  expect before.has("group c")

  add(edit register, "a", 3, 30, :change, "")
  expect ask(register, "drift web") == [
    "role web voters 2 uncertain 1",
    "abstains a web uncertain missing 2",
    `split x "1" "2" votes 1/2`,
  ]

  add(edit register, "a", each(2, 4), 30, :snapshot("web"), "x=1")
  expect ask(register, "drift web") == before
}

test "a host votes only in the role that it had at the time" {
  var register = fleet(["x=1", "x=1", "x=2"])
  add(edit register, "c", 2, 20, :snapshot("web2"), "x=2")
  expect ask(register, "drift web", 19).has("group c")
  expect ask(register, "drift web", 20) == ["role web voters 2 uncertain 0"]
  expect ask(register, "drift web2", 19) == ["role web2 voters 0 uncertain 0"]
  expect ask(register, "drift web2", 20) == ["role web2 voters 1 uncertain 0"]
}

// ## What's unusual, and since when

// Returns how each line about a difference ends, without the date.
fn onsets(
  register: Register,
  host: Str,
  at: Int? = none,
  silent_after: Duration? = none,
) -> List<Text> {
  ask(register, "unusual {host}", at, silent_after).filter_map(line => {
    (_, ending) = line.cut_text(" since ")
    (try ending).replace("2027-01-01T", "")
  })
}

test "a host that changed differs from then on, even if it changes again" {
  var register = fleet(["x=1 y=1", "x=1 y=1", "x=1 y=1"])
  add(edit register, "c", 2, 20, :change, "x=2")
  add(edit register, "c", 3, 30, :change, "x=3 y")
  expect ask(register, "unusual c") == [
    "c web certain",
    "role web voters 3 uncertain 0",
    `differs x "3" votes 1/3 normal "1" votes 2/3 since 2027-01-01T00:20:00Z host-changed`,
    `differs y absent votes 1/3 normal "1" votes 2/3 since 2027-01-01T00:30:00Z host-changed`,
  ]
  expect ask(register, "unusual c", 19) == ["c web certain", "role web voters 3 uncertain 0"]
  expect ask(register, "unusual d") fails :unknown_host
}

test "a host that missed an upgrade differs from when it was outvoted" {
  var register = fleet(["x=1", "x=1", "x=1", "x=1"])
  add(edit register, "a", 2, 20, :change, "x=2")
  add(edit register, "b", 2, 30, :change, "x=2")
  add(edit register, "c", 2, 40, :change, "x=2")
  expect onsets(register, "a", 29) == ["00:20:00Z host-changed"]
  expect onsets(register, each("a", "d"), 39).is_empty()
  expect onsets(register, "d") == ["00:40:00Z vote-changed"]
}

test "a difference that was mended and came back dates from its return" {
  var register = fleet(["x=1", "x=1", "x=2"])
  expect onsets(register, "c") == ["00:10:00Z joined"]
  add(edit register, "c", 2, 20, :change, "x=1")
  add(edit register, "c", 3, 30, :snapshot("web"), "x=2")
  expect onsets(register, "c") == ["00:30:00Z host-changed"]
}

test "a difference that began in a gap has a range of times, until the gap is filled" {
  var register = fleet(["x=1 y=1", "x=1 y=1", "x=1 y=2"])
  add(edit register, "c", 2, 15, :change, "")
  add(edit register, "c", 4, 30, :change, "")
  expect ask(register, "unusual c") == ["c web uncertain missing 3"]

  add(edit register, "c", 5, 40, :snapshot("web"), "x=2 y=2")
  expect onsets(register, "c") == ["00:40:00Z after-gap-from 00:15:00Z", "00:10:00Z joined"]

  add(edit register, "c", 3, 20, :change, "x=2")
  expect onsets(register, "c") == ["00:20:00Z host-changed", "00:10:00Z joined"]
}

test "a difference that's first seen as a conflict ends may have begun with the conflict" {
  var register = fleet(["x=1 y=1", "x=1 y=1", "x=1 y=2"])
  reuse(edit register, "c", 1, 20)
  expect ask(register, "unusual c") == ["c web uncertain conflict 1"]

  add(edit register, "c", 2, 40, :snapshot("web"), "x=2 y=2")
  expect onsets(register, "c") == ["00:40:00Z after-gap-from 00:20:00Z", "00:10:00Z joined"]
}

test "a peer's conflict can turn the vote, though no report is saved then" {
  var register = fleet(["x=1", "x=1", "x=2", "x=2"])
  reuse(edit register, "d", 1, 20)
  expect onsets(register, "c") == ["00:20:00Z vote-changed"]
}

test "hosts that have left the role still count for the time that they were in it" {
  var register = fleet(["x=1", "x=1", "x=2", "x=2"])
  add(edit register, "d", 2, 20, :snapshot("retired"), "")
  expect onsets(register, "c") == ["00:20:00Z vote-changed"]
}

test "a difference doesn't date from before a split that came while the host was uncertain" {
  var register = fleet(["x=1", "x=1", "x=2"])
  add(edit register, "c", 2, 15, :change, "")
  add(edit register, "b", 2, 20, :change, "x=3")
  add(edit register, "b", 3, 30, :change, "x=1")
  add(edit register, "c", 4, 40, :snapshot("web"), "x=2")
  expect ask(register, "drift web", 20).has(`split x "1" "3" votes 1/2`)
  expect onsets(register, "c") == ["00:40:00Z after-gap-from 00:15:00Z"]
}

test "a host that upgraded first, and was then left behind in a gap, has a new difference" {
  var register = fleet(["x=1", "x=1", "x=1"])
  add(edit register, "c", 2, 12, :change, "x=2")
  add(edit register, "c", 3, 15, :change, "")
  for host in [Name("a"), Name("b")] {
    add(edit register, host, 2, 20, :change, "x=2")
    add(edit register, host, 3, 30, :change, "x=3")
  }

  add(edit register, "c", 5, 40, :snapshot("web"), "x=2")
  expect onsets(register, "c") == ["00:40:00Z after-gap-from 00:15:00Z"]
}

test "a report that mends a difference or leaves the role ends it, even if a gap follows" {
  var register = fleet(["x=1", "x=1", "x=2"])
  (kind, edits) = each((Kind.change, "x=1"), (Kind.snapshot("db"), "x=2"))
  add(edit register, "c", 2, 20, kind, edits)
  add(edit register, "c", 4, 40, :snapshot("web"), "x=2")
  expect onsets(register, "c") == ["00:40:00Z after-gap-from 00:20:00Z"]
}

// ## Waivers

// ann makes each waiver at minute 100.
fn waive(edit register: Register, line: Str) {
  some(:waive(terms)) = command.parse(line) else panic("it makes a waiver")
  _ = register.add_waiver(terms, act("ann", 100))
}

test "a role's waivers are listed as commands, and only their states depend on the time" {
  var register = fleet(["x=1"])
  add(edit register, "z", 1, 10, :snapshot("db"), "")
  expect ask(register, "waivers web").is_empty()

  waive(edit register, `ignore  web net/*  "per\u0020host\u001b"`)
  waive(edit register, `ignore db x "elsewhere"`)
  waive(edit register, `accept web * x absent until 2027-01-02T01:00:00.5+01:00 "\"new\""`)
  waive(edit register, `accept web a x "absent" from 2027-01-03T00:00:00Z "soon"`)
  register.withdraw_waiver(1, act("b\"b", 200))
  (at, states) = each(
    (some(99), ["pending", "pending", "pending"]),
    (some(100), ["active", "active", "pending"]),
    (none, ["ended", "active", "pending"]),
    (some(2880), ["ended", "ended", "active"]),
  )
  made = "2027-01-01T01:40:00Z"
  expect ask(register, "waivers web", at) == [
    "waiver 1 {states[0]} ignore web net/* from {made} \"per host\\u001b\" by \"ann\" {made}"
      + ` withdrawn by "b\"b" 2027-01-01T03:20:00Z`,
    "waiver 3 {states[1]} accept web * x absent from {made} until 2027-01-02T00:00:00.500Z"
      + ` "\"new\"" by "ann" `
      + made,
    "waiver 4 {states[2]} accept web a x \"absent\" from 2027-01-03T00:00:00Z \"soon\""
      + ` by "ann" `
      + made,
  ]
  expect ask(register, "waivers we") fails :unknown_role
}

test "an ignore hides normal values, splits and differences, and counts each" {
  var register = fleet(["n/a=1 n/b=1 x=1", "n/a=1 n/b=2 x=1", "n/a=2 n/b=3 n/c=1 x=2"])
  line = each("normal web", "drift web", "unusual c")
  before = ask(register, line)
  waive(edit register, `ignore web n/* "x"`)
  differs = `differs x "2" votes 1/3 normal "1" votes 2/3`
  remaining: List<Text> = match line {
    "normal web" => [`normal x "1" votes 2/3`, "waiver 1 hides 2"]
    "drift web" => ["group c", "  {differs}", "waiver 1 hides 3"]
    else => ["{differs} since 2027-01-01T00:10:00Z joined", "waiver 1 hides 2"]
  }

  expect findings_for(register, line) == remaining
  expect ask(register, "{line} all", each(none, 100)) == before
  expect ask(register, line, 99) == before
}

// Leaves out the lines for the host's status and the role.
fn findings_for(register: Register, line: Str, at: Int? = none) -> List<Text> {
  ask(register, line, at).filter(it => not it.starts_with("role ") and not it.ends_with(" certain"))
}

test "hosts are grouped by what remains, and the groups are ordered by their new sizes" {
  var register = fleet(["x=1 y=2", "x=2 id=1", "x=2 id=2", "x=1 id=3", "x=1", "x=1"])
  waive(edit register, `accept web d id "3" "x"`)
  waive(edit register, `ignore web id "x"`)
  expect findings_for(register, "drift web") == [
    "group b c",
    `  differs x "2" votes 2/6 normal "1" votes 4/6`,
    "group a",
    `  differs y "2" votes 1/6 normal absent votes 5/6`,
    "waiver 1 hides 1",
    "waiver 2 hides 2",
  ]
}

test "a difference that an accept no longer covers dates from when it began" {
  var register = fleet(["x=1", "x=1", ""])
  waive(edit register, `accept web * x absent "x"`)
  add(edit register, "c", 2, 200, :change, "x=absent")
  expect findings_for(register, "unusual c", 199) == ["waiver 1 hides 1"]
  expect findings_for(register, "unusual c")
    == [`differs x "absent" votes 1/3 normal "1" votes 2/3 since 2027-01-01T00:10:00Z joined`]
}

test "a waiver stays in its role when a host leaves it" {
  var register = fleet(["x=1", "x=1", "x=2"])
  waive(edit register, `accept web c x "2" "x"`)
  for (host, edits) in [(Name("a"), "x=1"), (Name("b"), "x=1"), (Name("c"), "x=2")] {
    add(edit register, host, 2, 200, :snapshot("web2"), edits)
  }

  expect findings_for(register, "unusual c", 199) == ["waiver 1 hides 1"]
  expect ask(register, "unusual c") == ask(register, "unusual c all")
}

test "a waiver hides nothing about an uncertain host, or from the other questions" {
  var register = fleet(["x=1", "x=1", "x=2"])
  add(edit register, "a", 3, 20, :change, "")
  line = each("hosts", "settings c", "history c x", "unusual a")
  before = ask(register, line)
  waive(edit register, `ignore web * "x"`)
  expect ask(register, line) == before
  expect findings_for(register, "drift web")
    == ["abstains a web uncertain missing 2", "waiver 1 hides 1"]
}

// ## Silence

test "a host is silent from when its latest report reaches the limit, until its next" {
  var register = fleet(["x=1"])
  add(edit register, "a", 2, 50, :change, "")
  silent = "a web certain silent last 2027-01-01T00:10:00Z"
  expect ask(register, "hosts", 9, 20m) == ["a - uncertain no-snapshot"]
  expect ask(register, "hosts", each(10, 29, 50, 69), 20m) == ["a web certain"]
  expect ask(register, "hosts", each(30, 49), 20m) == [silent]
  expect ask(register, "settings a", 30, 20m) == [silent, `set x "1"`]
  expect ask(register, "hosts", none, 20m) == ["a web certain silent last 2027-01-01T00:50:00Z"]
  expect ask(register, "history a x", none, 20m) == ask(register, "history a x")
}

test "a report that's saved in part ends a silence, and one that's refused or repeated doesn't" {
  var register = fleet(["x=1"])
  add(edit register, "a", 1, 10, :snapshot("web"), "x=1")
  reuse(edit register, "a", 1, 40)
  for host in [Name("a"), Name("b")] {
    expect register.receive(host, 2, none, minute(1000)) is :refused(_, _)
  }

  expect ask(register, "hosts", 40, 20m) == [
    "a web uncertain missing 2 conflict 1 silent last 2027-01-01T00:10:00Z",
    "b - uncertain no-snapshot missing 1-2",
  ]

  expect register.receive("a", 2, part_at(40, :change, "", 1, 2), minute(1000)) == :saved(1)
  expect ask(register, "hosts", 59, 20m)[0] == "a web uncertain missing 2 conflict 1"
  expect ask(register, "hosts", 60, 20m)[0].ends_with(" 1 silent last 2027-01-01T00:40:00Z")
}

test "a report that's ahead of the server's clock counts for settings, but not yet for silence" {
  var register = fleet(["x=1"])
  for host in [Name("a"), Name("b")] { add(edit register, host, 2, 1001, :snapshot("web"), "x=2") }
  expect ask(register, "settings a", none, 20m)
    == ["a web certain silent last 2027-01-01T00:10:00Z", `set x "2"`]
  expect ask(register, "settings b", none, 20m) == ["b web certain", `set x "2"`]
  expect ask(register, "hosts", 1001, 20m) == ["a web certain", "b web certain"]
}

// Each of the hosts sends a change with no edits.
fn keep_alive(edit register: Register, hosts: Str, number: Number, at: Int) {
  for host in hosts.words() { add(edit register, Name(host), number, at, :change, "") }
}

test "a silent host abstains, and one that's uncertain too counts only as uncertain" {
  var register = fleet(["x=2", "x=1", "x=1", "x=1", "x=1"])
  keep_alive(edit register, "b", 2, 20)
  keep_alive(edit register, "c", 3, 20)
  keep_alive(edit register, "d", 3, 10)
  last = "silent last 2027-01-01T00:10:00Z"
  expect ask(register, "drift web", 29, 20m) == ask(register, "drift web", 29)
  expect ask(register, "drift web", 30, 20m) == [
    "role web voters 1 uncertain 2 silent 2",
    "abstains a web certain {last}",
    "abstains c web uncertain missing 2",
    "abstains d web uncertain missing 2 {last}",
    "abstains e web certain {last}",
  ]
  expect ask(register, "unusual a", 30, 20m) == ["a web certain {last}"]
  expect ask(register, "normal web", 40, 20m) == ["role web voters 0 uncertain 2 silent 3"]
}

test "a peer's silence can turn the vote, though no report is saved then" {
  var register = fleet(["x=1", "x=1", "x=2", "x=2"])
  keep_alive(edit register, "b c d", 2, 25)
  expect onsets(register, "b", 29, 20m).is_empty()
  expect onsets(register, "b", each(30, 44), 20m) == ["00:30:00Z vote-changed"]
}

test "a difference lasts through its host's silence, unless the voters all fall silent" {
  var register = fleet(["x=2", "x=1", "x=1"])
  keep_alive(edit register, "b c", 2, 20)
  keep_alive(edit register, "b c", 3, 40)
  keep_alive(edit register, "a", 2, 45)
  expect onsets(register, "a", 45, 20m) == ["00:10:00Z joined"]
  expect onsets(register, "a", 45, 19m) == ["00:45:00Z vote-changed"]
}

test "a host that's outvoted while it's silent differs from its next report" {
  var register = fleet(["x=1 y=1", "x=1 y=1", "x=1 y=1"])
  keep_alive(edit register, "b c", 2, 25)
  for host in [Name("b"), Name("c")] { add(edit register, host, 3, 40, :change, "x=2") }
  add(edit register, "a", 2, 50, :change, "y=2")
  expect onsets(register, "a", 50, 20m) == ["00:50:00Z vote-changed", "00:50:00Z host-changed"]
}

test "with no time given, a difference is dated by who's silent by the server's clock" {
  var register = fleet(["x=1", "x=1", "x=1", "x=1"])
  keep_alive(edit register, "a b c", 2, 981)
  keep_alive(edit register, "d", 2, 1001)
  add(edit register, "a", 3, 1002, :change, "x=2")
  expect ask(register, "unusual a", none, 20m)[1] == "role web voters 3 uncertain 0 silent 1"
  expect onsets(register, "a", none, 20m) == ["16:42:00Z host-changed"]
}

// ## What dating a difference costs

fn onsets_within(limits: tasks.Limits, register: Register, host: Str) -> List<Text> {
  tasks.isolated(limits: limits, () => onsets(register, host))
}

test "a host that lags on every package is dated in little memory, though its peers have gaps" {
  set_time_limit(120s)
  var register = Register.new()
  for index in 0..20 {
    host = Name("web{index}")
    packages = List.filled_by(200, n => "p{n}={if index == 0 { 1 } else { 2 }}").join(" ")
    add(edit register, host, 1, 0, :snapshot("web"), packages)
    for day in 1..=40 {
      add(edit register, host, 3 * day - 1, 20 * day - 10 - index % 5, :change, "")
      add(edit register, host, 3 * day + 1, 20 * day, :snapshot("web"), packages)
    }
  }

  expect onsets_within(tasks.Limits { memory: 4 << 20 }, register, "web0").size == 200
}

// What a peer does between one of its snapshots and the next.
type Upset = loses_change | leaves_role | has_nothing_to_say

// No peer's value ever changes, so there's little to remember beyond the first snapshots.
test "whatever the peers go through, memory isn't needed for each setting each time" {
  set_time_limit(120s)
  (upset, peers_have_them) = (each(Upset.all), each(true, false))
  var register = Register.new()
  packages = List.filled_by(200, n => "p{n}=2").join(" ")
  add(edit register, "odd", 1, 0, :snapshot("web"), packages.replace("=2", "=1"))
  own: Text = if peers_have_them { packages } else { "" }
  for index in 0..20 {
    host = Name("web{index}")
    add(edit register, host, 1, 0, :snapshot("web"), own)
    for day in 1..=40 {
      between = 20 * day - 10 - index % 5
      (kind, edits) = if upset is :leaves_role {
        (Kind.snapshot("db"), own)
      } else {
        (Kind.change, "")
      }

      add(edit register, host, 3 * day - 1, between, kind, edits)
      if upset is not :loses_change { add(edit register, host, 3 * day, between, :change, "") }
      add(edit register, host, 3 * day + 1, 20 * day, :snapshot("web"), own)
    }
  }

  expect onsets_within(tasks.Limits { memory: 4 << 20 }, register, "odd").size == 200
}
