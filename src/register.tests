import ./helpers { act, edits_of, minute, part_at, terms_between }

fn Register.send(edit self, number: Number, part: Part?) -> Receipt {
  @receive("web1", number, part, minute(100))
}

test "a repeat is acknowledged again, and saved once" {
  var register = Register.new()
  for _ in 0..3 {
    expect register.send(1, part_at(0, :change, "a=1", 2, 3)) == :saved(2)
  }

  expect register.entries.get(("web1", 1))?.parts_held == 1
}

test "a number can't be used for something else" {
  var register = Register.new()
  expect register.send(1, part_at(0, :change, "a=1", 1, 2)) == :saved(1)
  expect register.send(4, part_at(9, :change, "")) == :saved(1)
  other = each(
    part_at(0, :change, "a=2", 1, 2),
    part_at(1, :change, "b=1", 2, 2),
    part_at(0, :change, "b=1", 2, 3),
    part_at(0, :snapshot("web"), "b=1", 2, 2),
  )
  expect register.send(1, other) == :refused(:conflict, 4)
  expect register.parts.size() == 2
  expect register.conflicts.all().keys() == [("web1", other.header.time, 1)]
}

test "a repeat, and any other refusal, records no conflict" {
  var register = Register.new()
  expect register.send(1, part_at(10, :change, "a=1")) == :saved(1)
  expect register.send(1, part_at(10, :change, "a=1")) == :saved(1)
  expect register.send(1, none) == :refused(:malformed, 1)
  expect register.send(1, part_at(106, :change, "a=1")) == :refused(:in_future, 1)
  expect register.send(2, part_at(9, :change, "a=1")) == :refused(:out_of_order, 2)
  expect register.conflicts.size() == 0
  expect register.send(1, part_at(105, :change, "a=1")) == :refused(:conflict, 2)
}

// This is the exception in rule 9 of NOTES.md.
test "a datagram that was refused for its time is judged afresh when it's repeated" {
  var register = Register.new()
  expect register.send(1, part_at(10, :change, "")) == :saved(1)
  (early, ahead) = (part_at(9, :change, ""), part_at(200, :change, ""))
  expect register.send(2, early) == :refused(:out_of_order, 2)
  expect register.send(2, ahead) == :refused(:in_future, 2)
  expect register.send(2, part_at(11, :change, "")) == :saved(1)
  expect register.receive("web1", 2, each(early, ahead), minute(200)) == :refused(:conflict, 2)
}

test "if the server's clock is put back, a repeat is still saved, and a reuse is in the future" {
  var register = Register.new()
  expect register.send(1, part_at(10, :change, "a=1")) == :saved(1)
  expect register.receive("web1", 1, part_at(10, :change, "a=1"), minute(0)) == :saved(1)
  expect register.receive("web1", 1, part_at(10, :change, "a=2"), minute(0))
    == :refused(:in_future, 1)
}

test "times follow the order of the numbers, and may be equal" {
  var register = Register.new()
  expect register.send(1, part_at(10, :change, "")) == :saved(1)
  expect register.send(5, part_at(20, :change, "")) == :saved(1)
  expect register.send(3, part_at(each(9, 21), :change, "")) == :refused(:out_of_order, 5)
  expect register.send(2, part_at(10, :change, "")) == :saved(1)
  expect register.send(4, part_at(20, :change, "")) == :saved(1)
  expect register.receive("web10", 6, part_at(0, :change, ""), minute(100)) == :saved(1)
}

test "a host's clock may be five minutes fast" {
  var register = Register.new()
  expect register.send(1, part_at(106, :change, "")) == :refused(:in_future, 1)
  expect register.send(1, part_at(105, :change, "")) == :saved(1)
}

test "a report that can't be read still uses its number" {
  var register = Register.new()
  expect register.send(7, none) == :refused(:malformed, 7)
  expect register.send(2, none) == :refused(:malformed, 7)
  expect register.host_names() == ["web1"]
}

test "a full register turns away new hosts, but not those that it knows" {
  set_time_limit(120s)
  var register = Register.new()
  for n in 1..max_hosts { register.hosts.put(Name("edge{n}"), Host { highest: 1 }) }
  for number in [1, 2] {
    expect register.send(number, part_at(0, :change, "")) == :saved(1)
  }

  expect register.receive("web2", 1, part_at(0, :change, ""), minute(100)) == :too_many_hosts
}

test "a snapshot gets a shortcut only if the host had no gap, and was in the same role" {
  var register = Register.new()
  _ = register.send(1, part_at(0, :snapshot("web"), "a=1 b=1 c=1 d=1"))
  _ = register.send(2, part_at(0, :change, "a=2"))
  for number in [3, 5] {
    _ = register.send(number, part_at(0, :snapshot("web"), "a=2 b=2 c=1"))
  }

  _ = register.send(6, part_at(0, :snapshot("db"), "a=2 b=2 c=1"))
  expect register.shortcuts.all().to_list() == [(("web1", 3), Edits { edits: edits_of("d b=2") })]
}

test "a snapshot after very many changes is saved without a shortcut" {
  var register = Register.new()
  changes = each(max_parts_for_shortcut - 1, max_parts_for_shortcut)
  _ = register.send(1, part_at(0, :snapshot("web"), "a=1"))
  for number in 2..changes + 2 { _ = register.send(number, part_at(0, :change, "")) }
  expect register.send(changes + 2, part_at(0, :snapshot("web"), "a=1")) == :saved(1)
  expect (register.shortcuts.size() == 1) == (changes < max_parts_for_shortcut)
}

test "a report is marked empty only while none of its parts has an edit" {
  var register = Register.new()
  (first, second) = (each("", "a=1"), each("", "b"))
  _ = register.send(1, part_at(0, :change, first, 2, 2))
  _ = register.send(1, part_at(0, :change, second, 1, 2))
  expect register.entries.get(("web1", 1))?.is_empty == (first == "" and second == "")
}

test "edits are found among empty changes, even those that an older server left unmarked" {
  var register = Register.new()
  spacing = each(1, max_empty_parts + 1, max_empty_parts + 2)
  unmarked = each(0, 20, 60)
  _ = register.send(1, part_at(0, :snapshot("web"), ""))
  var expected = Map<Setting, Text>()
  for number in 2..=60 {
    has_edit = number % spacing == 0
    _ = register.send(number, part_at(number, :change, if has_edit { "a{number}=1" } else { "" }))
    if has_edit { expected.put(Setting("a{number}"), "1") }
    if number <= unmarked {
      _ = register.entries.update(("web1", number), entry => { entry.is_empty = false })
    }
  }

  as_of = AsOf { reports_through: minute(60), silence: none }
  expect register.view_at("web1", as_of).settings == expected
  var followed = Map<Setting, Text>()
  register.follow("web1", Set.of(expected.keys()), minute(60), phase => {
    followed = copy phase.rebuilt.settings
  })

  expect followed == expected
}

// ## Waivers

fn with_roles() -> Register {
  var register = Register.new()
  _ = register.send(1, part_at(0, :snapshot("web"), ""))
  _ = register.send(2, part_at(0, :snapshot("web2"), ""))
  register
}

test "waivers are numbered across the register, and one that's refused takes no number" {
  var register = with_roles()
  (terms, made) = (terms_between(none, none), act("ann", 10))
  expect register.add_waiver(terms, made) == 1
  expect register.add_waiver(Terms { ..terms, role: "web2" }, made) == 2
  expect register.add_waiver(Terms { ..terms, role: "we" }, made) fails :unknown_role
  for empty in [terms_between(5, 5), terms_between(30, 20), terms_between(none, 10)] {
    expect register.add_waiver(empty, made) fails :empty_period
  }

  expect register.add_waiver(terms_between(1, 2), made) == 3
  expect register.waivers_for("web").map(it => it.0) == [1, 3]
  expect register.withdraw_waiver(4, made) fails :unknown_waiver
}

// The states at minutes 9, 10, 19, 20, 29 and 30, of a waiver that's made at 10 and withdrawn
// at 20.
fn states_of(terms: Terms) -> Text {
  var register = with_roles()
  register.withdraw_waiver(register.add_waiver(terms, act("ann", 10)), act("bob", 20))
  (_, saved) = register.waivers_for("web")[0]
  [9, 10, 19, 20, 29, 30].map(n => saved.state(:at(minute(n))).name).join(" ")
}

test "a waiver is in force from its start, until it expires or is withdrawn" {
  expect states_of(terms_between(none, each(none, 30))) == "pending active active ended ended ended"
  expect states_of(terms_between(9, 19)) == "active active ended ended ended ended"
  expect states_of(terms_between(29, none)) == "pending pending pending ended ended ended"
}

test "withdrawing a waiver that has ended changes nothing, even if the clock was set back" {
  var register = with_roles()
  expect register.add_waiver(terms_between(0, 20), act("ann", 0)) == 1
  register.withdraw_waiver(1, act("ann", 20))
  expect register.waivers.get(1)?.withdrawn is none

  expect register.add_waiver(terms_between(0, none), act("ann", 0)) == 2
  register.withdraw_waiver(2, act("bob", 20))
  register.withdraw_waiver(2, act("ann", each(10, 20, 30)))
  expect register.waivers.get(2)?.withdrawn == act("bob", 20)
}

// ## The store's rules

// Returns the rule that this edit breaks, in a register that has two snapshots, half a change, a
// conflict and two waivers, of which the second is withdrawn.
fn broken_by(make_edit: fn(edit Register)) -> Text? {
  var before = Register.new()
  for number in [1, 2] { _ = before.send(number, part_at(0, :snapshot("web"), "a=1")) }
  _ = before.send(3, part_at(0, :change, "a=1", 1, 2))
  _ = before.send(1, part_at(5, :change, ""))
  standing = Waiver { terms: terms_between(none, none), made: act("ann", 0) }
  before.waivers.put(1, standing)
  before.waivers.put(2, Waiver { ..standing, withdrawn: act("bob", 1) })

  var after = copy before, tx = saved_state.fake_tx("", Moment.epoch())
  make_edit(edit after)
  saved_state.run_rules(before, after, edit tx)
  tx.broken_rule.map(rule => "{rule}")
}

const no_edits = Edits { edits: [] }

test "the store allows whatever is received" {
  (number, part) = each(
    (3, some(part_at(0, :change, "b=1", 2, 2))),
    (4, some(part_at(0, :snapshot("db"), "b=1"))),
    (9, none),
    (1, some(part_at(5, :change, ""))),
    (1, some(part_at(6, :change, ""))),
  )
  expect broken_by(register => { _ = register.send(number, part) }) is none
}

test "the store refuses to change or remove a report" {
  rule = "a report is never changed or removed"
  expect broken_by(register => register.parts.put(("web1", 3, 1), no_edits)) == rule
  expect broken_by(register => register.parts.remove(("web1", 3, 1))) == rule
  expect broken_by(register => register.entries.remove(("web1", 3))) == rule
  expect rule == broken_by(register => {
    _ = register.entries.update(("web1", 3), entry => { entry.header.time = minute(1) })
  })
}

test "the store refuses to forget a number that was used" {
  rule = "a number that a host has used is never forgotten"
  expect broken_by(register => register.hosts.put("web1", Host { highest: 2 })) == rule
  expect broken_by(register => register.hosts.remove("web1")) == rule
  expect rule == broken_by(register => {
    _ = register.send(5, part_at(0, :change, ""))
    register.hosts.put("web1", Host { highest: 4 })
  })
}

test "the store refuses to forget a conflict" {
  rule = "a conflict is never forgotten"
  expect broken_by(register => register.conflicts.remove(("web1", minute(5), 1))) == rule
  expect broken_by(register => register.hosts.put("web1", Host { highest: 3 })) == rule
  expect broken_by(register => register.conflicts.put(("web2", minute(5), 1), Refused {})) == rule
}

test "the store refuses a count of parts that's wrong" {
  rule = "a report counts the parts that it has"
  expect broken_by(register => register.parts.put(("web1", each(3, 4), 2), no_edits)) == rule
  expect rule == broken_by(register => {
    _ = register.entries.update(("web1", 3), entry => { entry.parts_held = 2 })
  })

  expect rule == broken_by(register => {
    register.parts.put(("web1", 3, 3), no_edits)  // The report has only two parts.
    _ = register.entries.update(("web1", 3), entry => { entry.parts_held = 2 })
  })
}

test "the store refuses to leave a host out of a role" {
  rule = "a host is listed under every role that it has had"
  expect broken_by(register => register.memberships.remove(("web", "web1"))) == rule
  expect rule == broken_by(register => {
    _ = register.send(4, part_at(0, :snapshot("db"), ""))
    register.memberships.remove(("db", "web1"))
  })
}

test "the store refuses to change a shortcut, or to save one for anything but a snapshot" {
  rule = "a shortcut is for a whole snapshot, and never changes"
  wrong = Edits { edits: edits_of("a=2") }
  expect broken_by(register => register.shortcuts.put(("web1", each(2, 3, 4)), wrong)) == rule
  expect broken_by(register => register.shortcuts.remove(("web1", 2))) == rule
}

test "the store refuses to change or remove a waiver or a withdrawal" {
  rule = "a waiver or a withdrawal is never changed or removed"
  expect broken_by(register => register.waivers.remove(1)) == rule
  expect broken_by_editing(1, row => { row.terms.reason = "another" }) == rule
  expect broken_by_editing(1, row => { row.made = act("bob", 0) }) == rule
  expect broken_by_editing(2, row => { row.withdrawn = each(none, act("ann", 1)) }) == rule
  expect broken_by_editing(1, row => { row.withdrawn = act("ann", 1) }) is none
}

fn broken_by_editing(number: WaiverNumber, make_edit: fn(edit Waiver)) -> Text? {
  broken_by(register => { _ = register.waivers.update(number, make_edit) })
}
