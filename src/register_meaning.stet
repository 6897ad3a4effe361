// What the saved rows say about a host, for claims. These definitions go through every number, one
// at a time, and use no index or shortcut.
part of register

// ## At a time

pub spec fn Register.is_certain_at(self, host: Name, time: Moment) -> Bool {
  @is_complete_after(host, @count_at(host, time)) and not @has_conflict_at(host, time)
}

spec fn Register.has_conflict_at(self, host: Name, time: Moment) -> Bool {
  any conflict: Stamp {
    @was_refused(host, conflict)
      and conflict.time <= time
      and not @has_newer_snapshot(host, conflict.number, conflict.time, time)
  }
}

spec fn Register.was_refused(self, host: Name, conflict: Stamp) -> Bool {
  @conflicts.row((host, conflict.time, conflict.number)) is not none
}

pub spec fn Register.role_at(self, host: Name, time: Moment) -> Name? {
  @role_after(host, @count_at(host, time))
}

pub spec fn Register.value_at(self, host: Name, time: Moment, setting: Setting) -> Text? {
  @value_after(host, @count_at(host, time), setting)
}

spec fn Register.last_report_at(self, host: Name, time: Moment) -> Moment? {
  @last_report_after(host, @count_at(host, time))
}

// The date of a silent host's latest report, or none if the host isn't silent.
pub spec fn Register.silent_last(self, host: Name, silence: Silence?) -> Moment? {
  rule = try silence
  last = try @last_report_at(host, rule.judged_at)
  if rule.judged_at - last >= rule.limit { last } else { none }
}

pub spec fn Register.is_outline_at(self, outline: View, host: Name, as_of: AsOf) -> Bool {
  outline.is_certain() == @is_certain_at(host, as_of.reports_through)
    and outline.role == @role_at(host, as_of.reports_through)
    and outline.silent_last == @silent_last(host, as_of.silence)
}

pub spec fn Register.is_view_at(self, view: View, host: Name, as_of: AsOf) -> Bool {
  @is_outline_at(view, host, as_of) and every setting: Setting {
    view.settings.get(setting) == @value_at(host, as_of.reports_through, setting)
  }
}

// There's a whole snapshot with a higher number than this, which is dated from `since` to `time`.
spec fn Register.has_newer_snapshot(
  self,
  host: Name,
  number: Number,
  since: Moment,
  time: Moment,
) -> Bool {
  any newer: Number {
    newer > number
      and @entry(host, newer) is some(entry)
      and entry.is_whole_snapshot()
      and since <= entry.header.time <= time
  }
}

pub spec fn Register.was_ever_in(self, host: Name, role: Name) -> Bool {
  @memberships.row((role, host)) is not none
}

// Every host that has been heard from, once each.
pub spec fn Register.all_hosts(self) -> [Name] {
  claim result.all_distinct(host => host)
  claim every host: Name { result.has(host) == (@hosts.row(host) is not none) }

  @hosts.entries().map(row => row.0)
}

// The list of a role's hosts misses nobody.
pub proof fn members_are_listed(register: Register, host: Name, role: Name, time: Moment) {
  require register.is_valid() and register.role_at(host, time) == role

  claim register.was_ever_in(host, role) and register.all_hosts().has(host)

  role_is_listed(register, host, role, register.count_at(host, time))
}

proof fn role_is_listed(register: Register, host: Name, role: Name, count: Int) {
  require register.has_roles_listed() and register.role_after(host, count) == role
  decreases count

  claim register.was_ever_in(host, role) and count > 0

  if register.role_after(host, count - 1) == role {
    role_is_listed(register, host, role, count - 1)
  }
}

// How many reports a host may have made by a time: all that it's known to have made, up to the
// first that's saved with a later time.
spec fn Register.count_at(self, host: Name, time: Moment) -> Int {
  @count_among(host, time, @highest(host))
}

spec fn Register.count_among(self, host: Name, time: Moment, known: Int) -> Int {
  decreases known
  claim 0 <= result <= max(known, 0)
  claim every number: Number {
    if number <= result { not @is_later(host, number, time) }
  }

  claim result >= known or @is_later(host, result + 1, time)

  if known <= 0 { return 0 }
  count = @count_among(host, time, known - 1)
  if count == known - 1 and not @is_later(host, known, time) { known } else { count }
}

spec fn Register.is_later(self, host: Name, number: Int, time: Moment) -> Bool {
  @entry(host, number) is some(entry) and entry.header.time > time
}

// ## After a number of reports

// There's a whole snapshot, and then every number up to `count`, each in full.
spec fn Register.is_complete_after(self, host: Name, count: Int) -> Bool {
  decreases count

  entry = @entry(host, count) else return false
  entry.is_whole() and (entry.header.kind is :snapshot(_) or @is_complete_after(host, count - 1))
}

spec fn Register.role_after(self, host: Name, count: Int) -> Name? {
  decreases count

  if count <= 0 { return none }
  if @entry(host, count) is some(entry)
      and entry.is_whole()
      and entry.header.kind is :snapshot(role) {
    return role
  }

  @role_after(host, count - 1)
}

spec fn Register.last_report_after(self, host: Name, count: Int) -> Moment? {
  decreases count
  claim if result is none {
    @has_none_between(host, 0, count + 1)
  } else {
    any number: Number {
      @entry(host, number)?.header.time == result and @is_last_before(host, number, count + 1)
    }
  }

  if count <= 0 { return none }
  @entry(host, count)?.header.time else @last_report_after(host, count - 1)
}

spec fn Register.value_after(self, host: Name, count: Int, setting: Setting) -> Text? {
  decreases count

  if count <= 0 { return none }
  before = @value_after(host, count - 1, setting)
  number = Number.of(count) else return before
  entry = @entry(host, number) else return before
  if not entry.is_whole() { return before }
  start = if entry.header.kind is :snapshot(_) { none } else { before }
  replay.after_edits(start, joined(@parts, host, number, 1_000), setting)
}

// The edits in a report's saved parts, in order, up to position `last`.
spec fn joined(parts: Parts, host: Name, number: Number, last: Int) -> [Edit] {
  decreases last

  position = PartNumber.of(last) else return []
  earlier = joined(parts, host, number, last - 1)
  if parts.row((host, number, position)) is some(part) { earlier + part.edits } else { earlier }
}

// ## The reports that are read to rebuild a host

// It's the saved report, whatever its edits.
spec fn Register.is_saved(self, host: Name, report: Report) -> Bool {
  entry = @entry(host, report.number) else return false
  report.time == entry.header.time
    and report.kind == entry.header.kind
    and (report.edits is not none) == entry.is_whole()
}

spec fn Register.has_saved_edits(self, host: Name, report: Report) -> Bool {
  report.edits is not some(edits) or edits == joined(@parts, host, report.number, 1_000)
}

spec fn Register.is_last_before(self, host: Name, number: Int, next: Int) -> Bool {
  number < next and @has_none_between(host, number, next)
}

// They're all that are saved up to number `last`, from the start or from a whole snapshot.
spec fn Register.is_enough_to_rebuild(self, host: Name, reports: [Report], last: Int) -> Bool {
  first = reports.first() else return @has_none_between(host, 0, last + 1)
  (every report in reports { @is_saved(host, report) })
    and (every i in 1..reports.size {
      @is_last_before(host, reports[i - 1].number, reports[i].number)
    })
    and @is_last_before(host, reports[reports.size - 1].number, last + 1)
    and (@has_none_between(host, 0, first.number)
      or (first.edits is not none and first.kind is :snapshot(_)))
}

proof fn replay_matches(register: Register, host: Name, reports: [Report], count: Int) {
  require count >= 0 and register.is_enough_to_rebuild(host, reports, count)
  decreases reports.size

  claim replay.is_unbroken(reports, count + 1) == register.is_complete_after(host, count)
  claim replay.replayed_role(reports) == register.role_after(host, count)
  claim reports.last()?.time == register.last_report_after(host, count)
  claim if (every report in reports { register.has_saved_edits(host, report) }) {
    every setting: Setting {
      replay.replayed(reports, setting) == register.value_after(host, count, setting)
    }
  }

  if reports.last() is some(last) {
    missing_reports_change_nothing(register, host, last.number, count)
    if last.edits is none or last.kind is :change {
      replay_matches(register, host, reports[..reports.size - 1], last.number - 1)
    }
  }
}

proof fn missing_reports_change_nothing(register: Register, host: Name, last: Int, count: Int) {
  require 0 <= last <= count and register.has_none_between(host, last, count + 1)
  decreases count

  claim register.role_after(host, count) == register.role_after(host, last)
  claim every setting: Setting {
    register.value_after(host, count, setting) == register.value_after(host, last, setting)
  }

  if last < count {
    missing_reports_change_nothing(register, host, last, count - 1)
  }
}

proof fn empty_parts_add_nothing(parts: Parts, host: Name, number: Number, done: Int, last: Int) {
  require 0 <= done <= last <= 1_000
  require every position: PartNumber {
    if done < position <= last and parts.row((host, number, position)) is some(part) {
      part.edits.is_empty()
    }
  }

  decreases last

  claim joined(parts, host, number, last) == joined(parts, host, number, done)

  if done < last { empty_parts_add_nothing(parts, host, number, done, last - 1) }
}
