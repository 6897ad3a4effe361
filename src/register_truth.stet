// Compares what the register is certain of with what really happened on a host.
part of register

// One report as the host made it, with the edits in each of its parts.
pub spec data Made { time: Moment, kind: Kind, parts: List<List<Edit>> }

// **Nothing false is certain,** whichever reports were lost or refused, and in whatever order the
// rest arrived. `log` is every report that the host makes, and it had made `count` by `time`. The
// server can't check any of the three conditions on it.
pub proof fn certain_is_what_it_had(
  register: Register,
  host: Name,
  log: [Made],
  time: Moment,
  count: Int,
) {
  require register.is_valid() and 0 <= count <= log.size

  // The host has never given one number to two reports, as it might after losing count.
  require register.has_only_reports_from(host, log)

  // Its times are true.
  require every index, made in log { (made.time <= time) == (index < count) }

  // The last report that it had made by then, or a later one, has been heard of.
  require count <= register.highest(host)

  claim if register.is_certain_at(host, time) {
    register.role_at(host, time) == role_in(log, count) and every setting: Setting {
      register.value_at(host, time, setting) == value_in(log, count, setting)
    }
  }

  if register.is_certain_at(host, time) {
    // With no gap next to that time, the register knows just how many reports had been made.
    prove register.count_at(host, time) == count
    certain_matches_log(register, host, log, count)
  }
}

// **A missing report leaves a host uncertain,** from the time of the reports before it until that
// of a newer whole snapshot. It's missing if any part is, once its number or a later one has been
// heard.
pub proof fn gap_is_uncertain(register: Register, host: Name, missing: Number, time: Moment) {
  require missing <= register.highest(host) and register.entry(host, missing)?.is_whole() != true
  require every number: Number {
    if register.entry(host, number) is some(entry) {
      if number <= missing {
        entry.header.time <= time
      } else {
        entry.header.time > time or not entry.is_whole_snapshot()
      }
    }
  }

  claim not register.is_certain_at(host, time)
}

// **So does a conflict,** from the refused report's time until that of a whole snapshot which has a
// higher number and isn't dated earlier, whatever else has arrived.
pub proof fn conflict_is_uncertain(
  register: Register,
  host: Name,
  reused: Number,
  since: Moment,
  time: Moment,
) {
  require register.was_refused(host, Stamp { time: since, number: reused }) and since <= time
  require every number: Number {
    if number > reused and register.entry(host, number) is some(entry) {
      not entry.is_whole_snapshot() or entry.header.time < since or entry.header.time > time
    }
  }

  claim not register.is_certain_at(host, time)
}

// **And no longer.** A host is certain once it has a whole snapshot and each number after it, up to
// the first that's dated later or the highest that has been heard, if that snapshot is newer than
// all of its conflicts so far.
pub proof fn no_gap_is_certain(
  register: Register,
  host: Name,
  snapshot: Number,
  last: Number,
  time: Moment,
) {
  require register.is_valid() and snapshot <= last
  require register.entry(host, snapshot)?.is_whole_snapshot() == true
  require every number in snapshot..last + 1 { register.entry(host, number)?.is_whole() == true }
  require not register.is_later(host, last, time)
  require last == register.highest(host) or register.is_later(host, last + 1, time)
  require every conflict: Stamp {
    if register.was_refused(host, conflict) and conflict.time <= time {
      conflict.number < snapshot
        and register.entry(host, snapshot) is some(entry)
        and conflict.time <= entry.header.time
    }
  }

  claim register.is_certain_at(host, time)

  prove every number in snapshot..last + 1 { register.is_complete_after(host, number) }
}

// **A host is silent exactly when its latest saved report is old enough,** of those dated by then,
// whole or not. It's shown with that report's date.
pub proof fn latest_report_decides_silence(
  register: Register,
  host: Name,
  rule: Silence,
  latest: Number,
  date: Moment,
) {
  require register.is_valid()
  require register.entry(host, latest)?.header.time == date and date <= rule.judged_at
  require every number: Number {
    if register.entry(host, number) is some(entry) {
      entry.header.time <= date or entry.header.time > rule.judged_at
    }
  }

  claim register.silent_last(host, rule)
    == if rule.judged_at - date >= rule.limit { some(date) } else { none }
}

// **Nobody loses a vote unfairly.** A host is never silent without a limit, before its first saved
// report, or while it has a recent one.
pub proof fn only_quiet_hosts_are_silent(register: Register, host: Name, silence: Silence?) {
  require register.is_valid() and register.silent_last(host, silence) is not none

  claim silence is some(rule)
    and (any number: Number {
      register.entry(host, number) is some(entry) and entry.header.time <= rule.judged_at
    })
    and every number: Number {
      if register.entry(host, number) is some(entry) and entry.header.time <= rule.judged_at {
        rule.judged_at - entry.header.time >= rule.limit
      }
    }
}

// ## What the claims mean

spec fn Register.has_only_reports_from(self, host: Name, log: [Made]) -> Bool {
  every number: Number {
    if @entry(host, number) is some(entry) {
      log.get(number - 1) is some(made)
        and entry.header.time == made.time
        and entry.header.kind == made.kind
        and entry.header.part_count == made.parts.size
        and has_only_parts_from(@parts, host, number, made)
    }
  }
}

spec fn has_only_parts_from(parts: Parts, host: Name, number: Number, made: Made) -> Bool {
  every position: PartNumber {
    if parts.row((host, number, position)) is some(part) {
      made.parts.get(position - 1) == part.edits
    }
  }
}

spec fn role_in(log: [Made], count: Int) -> Name? {
  decreases count

  made = log.get(count - 1) else return none
  if made.kind is :snapshot(role) { role } else { role_in(log, count - 1) }
}

spec fn value_in(log: [Made], count: Int, setting: Setting) -> Text? {
  decreases count

  made = log.get(count - 1) else return none
  before = if made.kind is :snapshot(_) { none } else { value_in(log, count - 1, setting) }
  replay.after_edits(before, made.parts.flat_map(edits => edits), setting)
}

// ## Lemmas

proof fn certain_matches_log(register: Register, host: Name, log: [Made], count: Int) {
  require register.has_parts_counted() and register.has_only_reports_from(host, log)
  require register.is_complete_after(host, count)
  decreases count

  claim register.role_after(host, count) == role_in(log, count)
  claim every setting: Setting {
    register.value_after(host, count, setting) == value_in(log, count, setting)
  }

  number = Number(count)
  made = log[number - 1]
  whole_report_has_all_edits(register.parts, host, number, made, made.parts.size)
  empty_parts_add_nothing(register.parts, host, number, made.parts.size, 1_000)
  if made.kind is :change { certain_matches_log(register, host, log, count - 1) }
}

proof fn whole_report_has_all_edits(
  parts: Parts,
  host: Name,
  number: Number,
  made: Made,
  last: Int,
) {
  require has_only_parts_from(parts, host, number, made)
    and 0 <= last <= min(made.parts.size, 1_000)
  require parts_through(parts, host, number, last) == last
  decreases last

  claim joined(parts, host, number, last) == made.parts[..last].flat_map(edits => edits)

  if last > 0 {
    whole_report_has_all_edits(parts, host, number, made, last - 1)
  }
}
