// Reads a host's reports. Finding a row on disk takes over ten times as long as stepping to the
// next, so the entries are listed first, and the parts of a run of changes are read in one walk.
part of register

// This limits the memory that's needed to go through a long history.
const max_batch_size = 1_000

// Stepping over this many empty parts in a row costs about as much as starting another walk.
const max_empty_parts = 12

data Listed { number: Number, entry: Entry }

// The report with these edits, or with none if it isn't whole.
fn Listed.report(self, take edits: List<Edit>) -> Report {
  Report {
    number: @number,
    time: @entry.header.time,
    kind: @entry.header.kind,
    edits: if @entry.is_whole() { edits } else { none },
  }
}

// ## Which reports to read

// The highest number that a host may have used by a time. It's just before the first report that's
// dated later, or else the highest that the register knows of.
fn Register.last_possible(self, host: Name, time: Moment) -> Count {
  claim if @is_valid() { result == @count_at(host, time) }

  // A proof can't see into an index on disk, so the walk checks that it doesn't start too late.
  start = @last_number_at(host, time)
  var is_start_checked = start == 0
  for row in @entries.all().under(host).from((host, start)) {
    invariant every number: Number {
      if _rest.rows_left().has((host, number)) { @entry(host, number) is not none }
    }

    invariant if not is_start_checked or start == 0 {
      every number: Number {
        if number >= start and @is_later(host, number, time) {
          _rest.rows_left().has((host, number))
        }
      }
    }

    invariant if is_start_checked and @is_valid() {
      every number: Number {
        if @is_later(host, number, time) { _rest.rows_left().has((host, number)) }
      }
    }

    if row.value().header.time > time {
      if not is_start_checked { break }
      return row.key().1 - 1
    }

    is_start_checked = true
  }

  if not is_start_checked { panic("the index gives a report that's dated by then") }
  @hosts.get(host)?.highest else 0
}

// The number of the last report that's saved and dated up to `time`, or 0.
fn Register.last_number_at(self, host: Name, time: Moment) -> Count {
  ids = @entries.all_by(it => it.time).under(host).through((host, time)).reversed().limit(1).keys()
  (_, number) = ids.first() else return 0
  number
}

// The entries up to number `last`, from the latest whole snapshot among them if there is one.
fn Register.list_since_snapshot(self, host: Name, last: Count) -> List<Listed> {
  claim @is_listing(host, result)
  claim @has_none_between(host, result.last()?.number else 0, last + 1)
  claim result.first()?.entry.role() == @role_after(host, last)
  claim if result.first() is some(first) {
    result[result.size - 1].number <= last
      and (first.entry.is_whole_snapshot() or @has_none_between(host, 0, first.number))
  }

  var listed = List<Listed>()
  for row in @entries.all().under(host).through((host, last)).reversed() {
    invariant every it in listed {
      @entry(host, it.number) == it.entry and it.entry.role() is none
    }

    invariant @role_after(host, last)
      == @role_after(host, (listed.last()?.number else last + 1) - 1)
    invariant every i in 0..listed.size {
      @is_last_before(host, listed[i].number, if i == 0 { last + 1 } else { listed[i - 1].number })
    }

    invariant every number: Number {
      _rest.rows_left().has((host, number))
        == (@entry(host, number) is not none and number < (listed.last()?.number else last + 1))
    }

    proof missing_reports_change_nothing(
      self,
      host,
      row.key().1,
      (listed.last()?.number else last + 1) - 1,
    )
    listed.push(Listed { number: row.key().1, entry: row.value() })
    if row.value().is_whole_snapshot() { break }
  }

  spec before = (listed.last()?.number else last + 1) - 1
  prove listed.last()?.entry.role() == @role_after(host, last) by {
    if listed.last()?.entry.role() is none { missing_reports_change_nothing(self, host, 0, before) }
  }

  listed.reverse()
  listed
}

// The next batch of entries from number `first` to `last`. It's empty only if there are none.
fn Register.list_from(self, host: Name, first: Number, last: Count) -> List<Listed> {
  claim @is_listing(host, result) and every it in result { first <= it.number <= last }
  claim @has_none_between(host, first - 1, result.first()?.number else last + 1)

  var listed = List<Listed>()
  spec var next: Int = first
  for row in @entries.all().under(host).from((host, first)) {
    invariant next >= first and every number: Number {
      _rest.rows_left().has((host, number)) == (@entry(host, number) is not none and number >= next)
    }

    invariant next == (listed.last()?.number else first - 1) + 1

    prove @entry(host, row.key().1) == row.value()
    prove @is_last_before(host, next - 1, row.key().1)
    if row.key().1 > last { break }
    spec next = row.key().1 + 1
    listed.push(Listed { number: row.key().1, entry: row.value() })
    if listed.size == max_batch_size { break }
  }

  listed
}

// ## Reading the listed reports

fn Register.read_all(self, host: Name, take listed: List<Listed>) -> List<Report> {
  proved require @is_listing(host, listed)

  claim result.size == listed.size
  claim every i in 0..listed.size {
    result[i].number == listed[i].number
      and @is_saved(host, result[i])
      and if @has_entries_right() { @has_saved_edits(host, result[i]) }
  }

  var reports = List<Report>(), batch = @batch_of(host, listed)
  while not batch.is_done() {
    invariant reports.size == batch.done

    reports.push(batch.next_report())
  }

  reports
}

// Reads some of a host's reports in order. The first `done` of those listed are behind it.
type Batch { register: read Register, host: Name, listed: List<Listed>, done: Size, run: Run }
  claim @done <= @listed.size
  claim @register.is_listing(@host, @listed) and @register.has_rows_of(@run)

fn Register.batch_of(self, host: Name, take listed: List<Listed>) -> Batch {
  from self
  proved require @is_listing(host, listed)

  Batch { register: self, host, listed, done: 0, run: Run { rows: @parts.all(), last: 0 } }
}

fn Batch.is_done(self) -> Bool { @done == @listed.size }

fn Batch.next_report(edit self) -> Report {
  require not @is_done()

  claim @done == old @done + 1 and result.number == @listed[old @done].number
  claim @register.is_saved(@host, result)
  claim if @register.has_entries_right() { @register.has_saved_edits(@host, result) }

  next = @listed[@done]
  edits: List<Edit> = if @run.can_skip(next) {
    []
  } else {
    if next.number > @run.last { @run = @register.start_run(@host, @listed[@done..]) }
    @run.next_edits(@host, next.number, next.entry.header.part_count)
  }

  proof if @register.has_entries_right() { only_counted_parts_have_edits(@register, @host, next) }
  @done += 1
  next.report(edits)
}

// A snapshot that has a shortcut is given as that change, which is quicker to read.
fn Batch.next_report_or_shortcut(edit self) -> Report {
  require not @is_done()

  claim @done == old @done + 1
  claim result.number == @listed[old @done].number
    and result.time == @listed[old @done].entry.header.time
  claim if @register.is_valid() { @register.has_same_effect(@host, result) }

  Listed { number, entry } = @listed[@done]
  if entry.is_whole_snapshot() and @register.shortcuts.get((@host, number)) is some(shortcut) {
    @done += 1
    return Report { number, time: entry.header.time, kind: :change, edits: shortcut.edits }
  }

  @next_report()
}

// ## Reading a whole history

// Reads a host's reports up to number `last`, a batch at a time. `previous` is the number of the
// one that it gave last, or 0.
type History { batch: Batch, previous: Count, last: Count }
  claim @previous <= @last and every it in @batch.listed { it.number <= @last }
  claim @batch.listed.get(@batch.done) is not some(next)
    or @batch.register.is_last_before(@batch.host, @previous, next.number)

// `report` may be a snapshot's shortcut, so its kind doesn't say whether it was a snapshot.
data Step { report: Report, is_whole_snapshot: Bool }

fn Register.history(self, host: Name, last: Count) -> History {
  from self

  History { batch: @batch_of(host, []), previous: 0, last }
}

fn History.next(edit self) -> Step? {
  spec register = old @batch.register
  spec host = old @batch.host
  claim identical(@batch.register, register) and @batch.host == host and @last == old @last
  claim if result is some(step) {
    @previous == step.report.number
      and register.is_last_before(host, old @previous, @previous)
      and register.entry(host, @previous) is some(entry)
      and step.report.time == entry.header.time
      and step.is_whole_snapshot == entry.is_whole_snapshot()
      and if register.is_valid() { register.has_same_effect(host, step.report) }
  } else {
    @previous == old @previous and register.has_none_between(host, @previous, @last + 1)
  }

  if @previous == @last { return none }
  if @batch.is_done() {
    listed = @batch.register.list_from(@batch.host, @previous + 1, @last)
    if listed.is_empty() { return none }
    @batch = @batch.register.batch_of(@batch.host, listed)
  }

  is_whole_snapshot = @batch.listed[@batch.done].entry.is_whole_snapshot()
  report = @batch.next_report_or_shortcut()
  @previous = report.number
  Step { report, is_whole_snapshot }
}

// ## Walking through the parts

// A walk through the parts of some of a host's reports, which ends with those of number `last`.
type Run { rows: store.Iter<(Name, Number, PartNumber), Edits, store.OnDisk>, last: Count }

// Starts with the first report in `ahead`, and takes in as many of the rest as are worth reading.
fn Register.start_run(self, host: Name, ahead: [Listed]) -> Run {
  from self
  require not ahead.is_empty()

  claim @has_rows_of(result)

  last = end_of_run(ahead)
  Run { rows: @parts.all().from((host, ahead[0].number)).through((host, last)), last }
}

// An empty report has nothing to read, but if it's within the run, its parts have to be passed.
fn Run.can_skip(self, listed: Listed) -> Bool {
  not listed.entry.is_whole() or (listed.entry.is_empty and listed.number > @last)
}

// A walk reads ahead, so it has to stop before parts that may be many and not be needed. Those are
// a snapshot's, those of a report that isn't whole, and a long row of empty ones.
fn end_of_run(ahead: [Listed]) -> Number {
  require not ahead.is_empty()

  var last = ahead[0].number, empty_parts = 0
  for Listed { number, entry } in ahead[1..] {
    if entry.header.kind is :snapshot(_) or not entry.is_whole() { break }
    if entry.is_empty {
      empty_parts += entry.parts_held
      if empty_parts > max_empty_parts { break }
    } else {
      last = number
      empty_parts = 0
    }
  }

  last
}

// A proof can't see where a walk through these keys starts and ends, so each part's key is checked.
fn Run.next_edits(edit self, host: Name, number: Number, part_count: PartNumber) -> List<Edit> {
  claim every register: Register {
    if register.has_rows_of(old self) {
      register.has_rows_of(self) and result == joined(register.parts, host, number, part_count)
    }
  }

  var edits = List<Edit>()
  for done in 0..part_count {
    row = @rows.next() else panic("a whole report has all its parts")
    key = row.key()
    is_next = key.0 == host and key.1 == number and key.2 == done + 1
    if not is_next { panic("a run's parts are read in order") }
    edits.append(row.value().edits)
  }

  edits
}

// ## What the claims mean

// They're saved, and no other report is saved between them.
spec fn Register.is_listing(self, host: Name, listed: [Listed]) -> Bool {
  (every it in listed { @entry(host, it.number) == it.entry }) and every i in 1..listed.size {
    @is_last_before(host, listed[i - 1].number, listed[i].number)
  }
}

spec fn Register.has_rows_of(self, run: Run) -> Bool {
  every key: (Name, Number, PartNumber) {
    if run.rows.plan.rows.has(key) { run.rows.plan.rows.get(key) == @parts.row(key) }
  }
}

// It does to the settings, the role and the host's gaps what the saved report does.
spec fn Register.has_same_effect(self, host: Name, report: Report) -> Bool {
  count = report.number
  @is_complete_after(host, count)
      == (report.edits is not none
        and (report.kind is :snapshot(_) or @is_complete_after(host, count - 1)))
    and @role_after(host, count) == replay.role_after(@role_after(host, count - 1), report)
    and every setting: Setting {
      replay.after_report(@value_after(host, count - 1, setting), report, setting)
        == @value_after(host, count, setting)
    }
}

// A report's edits are all in the parts that it counts, and there are none if it's marked empty.
proof fn only_counted_parts_have_edits(register: Register, host: Name, listed: Listed) {
  require register.has_entries_right() and register.entry(host, listed.number) == listed.entry

  spec edits = joined(register.parts, host, listed.number, 1_000)
  claim edits == joined(register.parts, host, listed.number, listed.entry.header.part_count)
  claim if listed.entry.is_empty { edits.is_empty() }

  empty_parts_add_nothing(
    register.parts,
    host,
    listed.number,
    listed.entry.header.part_count,
    1_000,
  )
  if listed.entry.is_empty {
    empty_parts_add_nothing(register.parts, host, listed.number, 0, 1_000)
  }
}
