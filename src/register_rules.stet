// The rules that every change to the register keeps.
part of register

pub Register is saved_state.Stored {
  // This runs after every change, and nothing is saved if a rule is broken. Each rule is also
  // proved for every change that the program can make.
  fn rules(before: Register, after: Register, edit tx: saved_state.Tx) {
    Register { hosts, entries, parts, memberships, shortcuts, conflicts, waivers } = after

    parts_are_fixed = parts.all_old_rows(before.parts, _ => false)
    headers_are_fixed = entries.all_changes(
      before.entries,
      (_, old_entry, new_entry) => old_entry is none or old_entry?.header == new_entry?.header,
    )
    kept_reports =
      tx.keeps_rule("a report is never changed or removed", parts_are_fixed and headers_are_fixed)
    proved require kept_reports

    highest_never_falls = hosts.all_changes(
      before.hosts,
      (_, old_host, new_host) => (old_host?.highest else 0) <= (new_host?.highest else 0),
    )
    highest_covers_reports = entries.all_changes(
      before.entries,
      ((host, number), _, _) => number <= (hosts.get(host)?.highest else 0),
    )
    kept_highest = tx.keeps_rule(
      "a number that a host has used is never forgotten",
      highest_never_falls and highest_covers_reports,
    )
    proved require kept_highest

    // Counting each report's parts on disk would slow every save, so that's left to `is_valid`.
    parts_have_entries = parts.all_changes(before.parts, ((host, number, position), _, _) => {
      entries.get((host, number)) is some(entry) and position <= entry.header.part_count
    })

    counts_add_up = entries.total_change(before.entries, entry => entry.parts_held)
      == parts.total_change(before.parts, _ => 1)
    kept_counts =
      tx.keeps_rule("a report counts the parts that it has", parts_have_entries and counts_add_up)
    proved require kept_counts

    snapshots_are_listed = entries.all_changes(before.entries, ((host, _), old_entry, entry) => {
      if old_entry is none and entry?.header.kind is some(:snapshot(role)) {
        memberships.has((role, host))
      } else {
        true
      }
    })

    kept_memberships = tx.keeps_rule(
      "a host is listed under every role that it has had",
      snapshots_are_listed and memberships.all_old_rows(before.memberships, _ => false),
    )
    proved require kept_memberships

    shortcuts_are_fixed = shortcuts.all_changes(before.shortcuts, (id, old_shortcut, _) => {
      old_shortcut is none and entries.get(id) is some(entry) and entry.is_whole_snapshot()
    })

    kept_shortcuts =
      tx.keeps_rule("a shortcut is for a whole snapshot, and never changes", shortcuts_are_fixed)
    proved require kept_shortcuts

    marks_stay = hosts.all_changes(
      before.hosts,
      (_, old_host, new_host) => old_host?.has_conflicts != true or new_host?.has_conflicts == true,
    )
    conflicts_are_marked = conflicts.all_changes(
      before.conflicts,
      ((host, _, _), _, _) => hosts.get(host)?.has_conflicts == true,
    )
    kept_conflicts = tx.keeps_rule(
      "a conflict is never forgotten",
      conflicts.all_old_rows(before.conflicts, _ => false) and marks_stay and conflicts_are_marked,
    )
    proved require kept_conflicts

    waivers_are_fixed = waivers.all_changes(before.waivers, (_, old_waiver, new_waiver) => {
      was = old_waiver else return true
      now = new_waiver else return false
      now.terms == was.terms
        and now.made == was.made
        and (was.withdrawn is none or now.withdrawn == was.withdrawn)
    })

    kept_waivers =
      tx.keeps_rule("a waiver or a withdrawal is never changed or removed", waivers_are_fixed)
    proved require kept_waivers

    // Only a test of these rules can skip their proof (package.stet).
    if not tx.skips_proof {
      proved require if before.is_valid() { after.is_valid() }
    }
  }
}

// ## What's always true of the register

// A new register is valid, and every change keeps it so. The claims about answers start from this.
pub spec fn Register.is_valid(self) -> Bool {
  @has_numbers_covered()
    and @has_times_in_order()
    and @has_entries_right()
    and @has_roles_listed()
    and @has_shortcuts_right()
    and @has_conflicts_marked()
}

pub proof fn new_register_is_valid() { claim Register {}.is_valid() }

spec fn Register.has_numbers_covered(self) -> Bool {
  every host: Name, number: Number { @entry(host, number) is none or number <= @highest(host) }
}

spec fn Register.has_times_in_order(self) -> Bool {
  every host: Name, a: Number, b: Number {
    if a < b and @entry(host, a) is some(first) and @entry(host, b) is some(second) {
      first.header.time <= second.header.time
    }
  }
}

// Each entry can be trusted about its report's parts.
spec fn Register.has_entries_right(self) -> Bool {
  @has_parts_counted() and @has_empty_marks_right()
}

spec fn Register.has_parts_counted(self) -> Bool {
  every host: Name, number: Number { is_counted(@entry(host, number), @parts, host, number) }
}

// The entry is right about how many parts are saved, and none is past the last that it expects.
spec fn is_counted(entry: Entry?, parts: Parts, host: Name, number: Number) -> Bool {
  held: Int = entry?.parts_held else 0
  part_count: Int = entry?.header.part_count else 0
  held == parts_through(parts, host, number, part_count) and every position: PartNumber {
    position <= part_count or parts.row((host, number, position)) is none
  }
}

// A report that's marked empty has no edits.
spec fn Register.has_empty_marks_right(self) -> Bool {
  every host: Name, number: Number, position: PartNumber {
    if @entry(host, number)?.is_empty == true
        and @parts.row((host, number, position)) is some(part) {
      part.edits.is_empty()
    }
  }
}

spec fn Register.has_roles_listed(self) -> Bool {
  every host: Name, number: Number {
    if @entry(host, number) is some(entry) and entry.header.kind is :snapshot(role) {
      @memberships.row((role, host)) is not none
    }
  }
}

spec fn Register.has_conflicts_marked(self) -> Bool {
  every host: Name, time: Moment, number: Number {
    @conflicts.row((host, time, number)) is none or @hosts.row(host)?.has_conflicts == true
  }
}

// ## What the claims about receiving mean

type Parts = store.Table<(Name, Number, PartNumber), Edits, store.OnDisk>

spec fn Register.entry(self, host: Name, number: Int) -> Entry? {
  @entries.row((host, try Number.of(number)))
}

// This is 0 for a host that has never been heard from.
spec fn Register.highest(self, host: Name) -> Int { @hosts.row(host)?.highest else 0 }

spec fn Register.has_none_between(self, host: Name, low: Int, high: Int) -> Bool {
  every number: Number {
    if low < number < high { @entry(host, number) is none }
  }
}

spec fn Register.has_part(self, host: Name, number: Number, part: Part) -> Bool {
  @entry(host, number)?.header == part.header
    and @parts.row((host, number, part.position))?.edits == part.edits
}

spec fn Register.has_only_added(
  self,
  was: Register,
  host: Name,
  number: Number,
  position: PartNumber,
) -> Bool {
  @entries.differs_only_at(was.entries, (host, number))
    and @parts.differs_only_at(was.parts, (host, number, position))
}

spec fn Register.is_timely(self, host: Name, number: Number, time: Moment, now: Moment) -> Bool {
  time <= now + 5m and every other: Number {
    if @entry(host, other) is some(entry) {
      (other >= number or entry.header.time <= time)
        and (other <= number or entry.header.time >= time)
    }
  }
}

// The part begins a report at a possible time, or is another part of one, or is an exact repeat.
spec fn Register.fits(self, host: Name, number: Number, part: Part, now: Moment) -> Bool {
  entry = @entry(host, number) else return @is_timely(host, number, part.header.time, now)
  saved = @parts.row((host, number, part.position))
  entry.header == part.header and (saved is none or saved?.edits == part.edits)
}

// Something else was saved under this number, and the part isn't dated too far ahead to believe.
spec fn Register.is_reuse(self, host: Name, number: Number, part: Part, now: Moment) -> Bool {
  @entry(host, number) is not none
    and not @fits(host, number, part, now)
    and part.header.time <= now + 5m
}

// How many of a report's parts are saved, up to this position.
spec fn parts_through(parts: Parts, host: Name, number: Number, last: Int) -> Int {
  decreases last
  claim 0 <= result <= max(last, 0)
  claim if result == last {
    every position: PartNumber {
      position > last or parts.row((host, number, position)) is not none
    }
  }

  position = PartNumber.of(last) else return 0
  parts_through(parts, host, number, last - 1)
    + if parts.row((host, number, position)) is none { 0 } else { 1 }
}

proof fn adding_counts_once(
  was: Parts,
  now: Parts,
  key: (Name, Number, PartNumber),
  host: Name,
  number: Number,
  last: Int,
) {
  require now.differs_only_at(was, key) and was.row(key) is none and now.row(key) is not none
  require last <= 1_000
  decreases last

  claim parts_through(now, host, number, last)
    == parts_through(was, host, number, last)
      + if key.0 == host and key.1 == number and key.2 <= last { 1 } else { 0 }

  if last > 0 { adding_counts_once(was, now, key, host, number, last - 1) }
}

proof fn part_is_counted(was: Register, now: Register, host: Name, number: Number, part: Part) {
  require was.has_parts_counted() and was.parts.row((host, number, part.position)) is none
  require now.has_part(host, number, part) and now.has_only_added(was, host, number, part.position)
  require was.entry(host, number) is none or was.entry(host, number)?.header == part.header
  require now.entry(host, number)?.parts_held == (was.entry(host, number)?.parts_held else 0) + 1

  claim now.has_parts_counted()

  prove every h: Name, n: Number { is_counted(now.entry(h, n), now.parts, h, n) } by {
    adding_counts_once(
      was.parts,
      now.parts,
      (host, number, part.position),
      h,
      n,
      now.entry(h, n)?.header.part_count else 0,
    )
  }
}
