// Reads a host's reports. Finding a row on disk takes over ten times as long as stepping to the
// next, so the entries are listed first, and the parts of a run of changes are read in one walk.
part of register

// This limits the memory that's needed to go through a long history.
const max_batch_size = 1_000

// Stepping over this many empty parts in a row costs about as much as starting another walk.
const max_empty_parts = 12

data Listed { number: Number, entry: Entry }

// A walk through the parts of some of a host's reports, which ends with those of number `last`.
type Run { rows: store.Iter<(Name, Number, PartNumber), Edits, store.OnDisk>, last: Count = 0 }

// ## Which reports to read

// The highest number that a host may have used by a time. It's just before the first report that's
// dated later, or else the highest that the register knows of.
fn Register.last_possible(self, host: Name, time: Moment) -> Count {
  claim if @is_valid() { result == @count_at(host, time) }

  // A proof can't see into an index on disk, so the walk checks that it doesn't start too late.
  start = @last_number_at(host, time)
  var is_start_checked = start == 0
  for row in @entries.all().under(host).from((host, start)) {
    invariant every number: Number {
      if _rest.rows_left().has((host, number)) { @entry(host, number) is not none }
    }

    invariant if not is_start_checked or start == 0 {
      every number: Number {
        if number >= start and @is_later(host, number, time) {
          _rest.rows_left().has((host, number))
        }
      }
    }

    invariant if is_start_checked and @is_valid() {
      every number: Number {
        if @is_later(host, number, time) { _rest.rows_left().has((host, number)) }
      }
    }

    if row.value().header.time > time {
      if not is_start_checked { break }
      return row.key().1 - 1
    }

    is_start_checked = true
  }

  if not is_start_checked { panic("the index gives a report that's dated by then") }
  @hosts.get(host)?.highest else 0
}

// The number of the last report that's saved and dated up to `time`, or 0.
fn Register.last_number_at(self, host: Name, time: Moment) -> Count {
  ids = @entries.all_by(it => it.time).under(host).through((host, time)).reversed().limit(1).keys()
  (_, number) = ids.first() else return 0
  number
}

// The entries up to number `last`, from the latest whole snapshot among them if there is one.
fn Register.list_since_snapshot(self, host: Name, last: Count) -> List<Listed> {
  claim @is_listing(host, result)
  claim @has_none_between(host, result.last()?.number else 0, last + 1)
  claim result.first()?.entry.role() == @role_after(host, last)
  claim if result.first() is some(first) {
    result[result.size - 1].number <= last
      and (first.entry.is_whole_snapshot() or @has_none_between(host, 0, first.number))
  }

  var listed = List<Listed>()
  for row in @entries.all().under(host).through((host, last)).reversed() {
    invariant every it in listed {
      @entry(host, it.number) == it.entry and it.entry.role() is none
    }

    invariant @role_after(host, last)
      == @role_after(host, (listed.last()?.number else last + 1) - 1)
    invariant every i in 0..listed.size {
      @is_last_before(host, listed[i].number, if i == 0 { last + 1 } else { listed[i - 1].number })
    }

    invariant every number: Number {
      _rest.rows_left().has((host, number))
        == (@entry(host, number) is not none and number < (listed.last()?.number else last + 1))
    }

    proof missing_reports_change_nothing(
      self,
      host,
      row.key().1,
      (listed.last()?.number else last + 1) - 1,
    )
    listed.push(Listed { number: row.key().1, entry: row.value() })
    if row.value().is_whole_snapshot() { break }
  }

  spec before = (listed.last()?.number else last + 1) - 1
  prove listed.last()?.entry.role() == @role_after(host, last) by {
    if listed.last()?.entry.role() is none { missing_reports_change_nothing(self, host, 0, before) }
  }

  listed.reverse()
  listed
}

// The next batch of entries from number `first` to `last`. It's empty only if there are none.
fn Register.list_from(self, host: Name, first: Number, last: Count) -> List<Listed> {
  claim @is_listing(host, result) and every it in result { first <= it.number <= last }
  claim @has_none_between(host, first - 1, result.first()?.number else last + 1)

  var listed = List<Listed>()
  spec var next: Int = first
  for row in @entries.all().under(host).from((host, first)) {
    invariant next >= first and every number: Number {
      _rest.rows_left().has((host, number)) == (@entry(host, number) is not none and number >= next)
    }

    invariant next == (listed.last()?.number else first - 1) + 1

    prove @entry(host, row.key().1) == row.value()
    prove @is_last_before(host, next - 1, row.key().1)
    if row.key().1 > last { break }
    spec next = row.key().1 + 1
    listed.push(Listed { number: row.key().1, entry: row.value() })
    if listed.size == max_batch_size { break }
  }

  listed
}

// ## Reading them

fn Register.reports(self, host: Name, listed: [Listed], with_edits: Bool) -> List<Report> {
  spec is_sound = @has_entries_right() and @is_listing(host, listed)
  claim result.size == listed.size
  claim every i in 0..listed.size {
    result[i].number == listed[i].number and if is_sound { @is_saved(host, result[i], with_edits) }
  }

  var reports = List<Report>(), run = Run { rows: @parts.all() }
  for at in 0..listed.size {
    invariant @has_rows_of(run) and reports.size == at

    reports.push(@report(host, listed[at..], with_edits, edit run))
  }

  reports
}

// Returns the first report in `ahead`. The rest are those that will be asked for next.
fn Register.report(self, host: Name, ahead: [Listed], with_edits: Bool, edit run: Run) -> Report {
  from self
  require not ahead.is_empty()

  claim result.number == ahead[0].number and result.time == ahead[0].entry.header.time
  claim if @has_rows_of(old run) { @has_rows_of(run) }
  claim if @has_rows_of(old run)
      and @has_entries_right()
      and @entry(host, result.number) == ahead[0].entry {
    @is_saved(host, result, with_edits)
  }

  Listed { number, entry } = ahead[0]
  edits: List<Edit>? = if not entry.is_whole() {
    none
  } else if not with_edits or (entry.is_empty and number > run.last) {
    []
  } else {
    if number > run.last {
      run.last = end_of_run(ahead)
      run.rows = @parts.all().from((host, number)).through((host, run.last))
    }

    @next_edits(host, number, entry.header.part_count, edit run)
  }

  prove if @has_entries_right() and @entry(host, number) == entry {
    joined(@parts, host, number, 1_000) == joined(@parts, host, number, entry.header.part_count)
  } by {
    empty_parts_add_nothing(@parts, host, number, entry.header.part_count, 1_000)
  }

  prove if @has_entries_right() and @entry(host, number) == entry and entry.is_empty {
    joined(@parts, host, number, 1_000).is_empty()
  } by {
    empty_parts_add_nothing(@parts, host, number, 0, 1_000)
  }

  Report { number, time: entry.header.time, kind: entry.header.kind, edits }
}

// A walk reads ahead, so it has to stop before parts that may be many and not be needed. Those are
// a snapshot's, those of a report that isn't whole, and a long row of empty ones.
fn end_of_run(ahead: [Listed]) -> Number {
  require not ahead.is_empty()

  var last = ahead[0].number, empty_parts = 0
  for Listed { number, entry } in ahead[1..] {
    if entry.header.kind is :snapshot(_) or not entry.is_whole() { break }
    if entry.is_empty {
      empty_parts += entry.parts_held
      if empty_parts > max_empty_parts { break }
    } else {
      last = number
      empty_parts = 0
    }
  }

  last
}

// A proof can't see where a walk through these keys starts and ends, so each part's key is checked.
fn Register.next_edits(
  self,
  host: Name,
  number: Number,
  part_count: PartNumber,
  edit run: Run,
) -> List<Edit> {
  claim if @has_rows_of(old run) {
    @has_rows_of(run) and result == joined(@parts, host, number, part_count)
  }

  var edits = List<Edit>()
  for done in 0..part_count {
    row = run.rows.next() else panic("a whole report has all its parts")
    key = row.key()
    is_next = key.0 == host and key.1 == number and key.2 == done + 1
    if not is_next { panic("a run's parts are read in order") }
    edits.append(row.value().edits)
  }

  edits
}

// ## What the claims mean

// They're saved, and no other report is saved between them.
spec fn Register.is_listing(self, host: Name, listed: [Listed]) -> Bool {
  (every it in listed { @entry(host, it.number) == it.entry }) and every i in 1..listed.size {
    @is_last_before(host, listed[i - 1].number, listed[i].number)
  }
}

spec fn Register.has_rows_of(self, run: Run) -> Bool {
  every key: (Name, Number, PartNumber) {
    if run.rows.plan.rows.has(key) { run.rows.plan.rows.get(key) == @parts.row(key) }
  }
}
