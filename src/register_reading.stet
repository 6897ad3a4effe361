// Reads a host's reports. Finding a row on disk takes over ten times as long as stepping to the
// next, so the entries are listed first, and the parts of a run of changes are read in one walk.
part of register

// These limit the memory that's needed to go through a long history.
const max_batch_size = 1_000
const max_run_parts = 1_000

data Listed { number: Number, entry: Entry }

// The edits of a host's reports from `first` to `last`, apart from those that have none.
data Run { first: Int = 1, last: Int = 0, edits: Map<Number, List<Edit>> = Map() }

// The entries up to number `last`, from the latest whole snapshot among them if there is one.
fn Register.list_since_snapshot(self, host: Name, last: Count) -> List<Listed> {
  claim @is_listing(host, result)
  claim @has_none_between(host, result.last()?.number else 0, last + 1)
  claim result.first()?.entry.role() == @role_after(host, last)
  claim if result.first() is some(first) {
    result[result.size - 1].number <= last
      and (first.entry.is_whole_snapshot() or @has_none_between(host, 0, first.number))
  }

  var listed = List<Listed>()
  for row in @entries.all().under(host).through((host, last)).reversed() {
    invariant every it in listed {
      @entry(host, it.number) == it.entry and it.entry.role() is none
    }

    invariant @role_after(host, last)
      == @role_after(host, (listed.last()?.number else last + 1) - 1)
    invariant every i in 0..listed.size {
      @is_last_before(host, listed[i].number, if i == 0 { last + 1 } else { listed[i - 1].number })
    }

    invariant every number: Number {
      _rest.rows_left().has((host, number))
        == (@entry(host, number) is not none and number < (listed.last()?.number else last + 1))
    }

    proof missing_reports_change_nothing(
      self,
      host,
      row.key().1,
      (listed.last()?.number else last + 1) - 1,
    )
    listed.push(Listed { number: row.key().1, entry: row.value() })
    if row.value().is_whole_snapshot() { break }
  }

  listed.reverse()
  listed
}

// The next batch of entries from number `first` to `last`. It's empty only if there are none.
fn Register.list_from(self, host: Name, first: Number, last: Count) -> List<Listed> {
  claim @is_listing(host, result) and every it in result { first <= it.number <= last }
  claim @has_none_between(host, first - 1, result.first()?.number else last + 1)

  var listed = List<Listed>()
  for row in @entries.all().under(host).from((host, first)).through((host, last)) {
    invariant @is_listing(host, listed) and every it in listed { first <= it.number <= last }
    invariant @has_none_between(host, first - 1, listed.first()?.number else first)
    invariant every number: Number {
      _rest.rows_left().has((host, number))
        == (@entry(host, number) is not none
          and (listed.last()?.number else first - 1) < number <= last)
    }

    listed.push(Listed { number: row.key().1, entry: row.value() })
    if listed.size == max_batch_size { break }
  }

  listed
}

fn Register.reports(self, host: Name, listed: [Listed], with_edits: Bool) -> List<Report> {
  claim result.size == listed.size
  claim every i in 0..listed.size {
    result[i].number == listed[i].number
      and if @is_listing(host, listed) { @is_saved(host, result[i], with_edits) }
  }

  var reports = List<Report>(), run = Run {}
  for at in 0..listed.size {
    invariant @is_read_right(host, run) and reports.size == at
    invariant every i in 0..at {
      reports[i].number == listed[i].number
        and if @is_listing(host, listed) { @is_saved(host, reports[i], with_edits) }
    }

    reports.push(@report(host, listed[at..], with_edits, edit run))
  }

  reports
}

// Returns the first report in `ahead`. The rest are those that will be asked for next.
fn Register.report(self, host: Name, ahead: [Listed], with_edits: Bool, edit run: Run) -> Report {
  require not ahead.is_empty()

  claim result.number == ahead[0].number and result.time == ahead[0].entry.header.time
  claim if @is_read_right(host, old run) { @is_read_right(host, run) }
  claim if @is_read_right(host, old run) and @entry(host, result.number) == ahead[0].entry {
    @is_saved(host, result, with_edits)
  }

  Listed { number, entry } = ahead[0]
  edits: List<Edit>? = if not entry.is_whole() {
    none
  } else if with_edits {
    if not (run.first <= number <= run.last) { run = @read_run(host, number, end_of_run(ahead)) }
    run.first = number + 1
    run.edits.swap_remove(number) else []
  } else {
    []
  }

  Report { number, time: entry.header.time, kind: entry.header.kind, edits }
}

// A run stops before a snapshot or a report that isn't whole, whose parts may not be needed.
fn end_of_run(ahead: [Listed]) -> Number {
  require not ahead.is_empty()

  var last = ahead[0].number, parts = 0
  for Listed { number, entry } in ahead[1..] {
    parts += entry.parts_held
    if entry.header.kind is :snapshot(_) or not entry.is_whole() or parts > max_run_parts { break }
    last = number
  }

  last
}

fn Register.read_run(self, host: Name, first: Number, last: Number) -> Run {
  require first <= last

  claim result.first == first and result.last == last and @is_read_right(host, result)

  var edits = Map<Number, List<Edit>>()
  spec var done: (Int, Int) = (first, 0)
  for row in @parts.all().under(host).from((host, first)).through((host, last)) {
    invariant done.0 >= first and 0 <= done.1 <= 1_000
    invariant every number: Number, position: PartNumber {
      _rest.rows_left().has((host, number, position))
        == (first <= number <= last
          and position > parts_done(number, done)
          and @parts.row((host, number, position)) is not none)
    }

    invariant every number: Number {
      if first <= number <= last {
        (edits.get(number) else []) == joined(@parts, host, number, parts_done(number, done))
      }
    }

    spec reached: (Int, Int) = (row.key().1, row.key().2 - 1)
    prove every number: Number {
      if first <= number <= last {
        (edits.get(number) else []) == joined(@parts, host, number, parts_done(number, reached))
      }
    } by {
      absent_parts_add_nothing(
        @parts,
        host,
        number,
        parts_done(number, done),
        parts_done(number, reached),
      )
    }

    part = row.value()
    if not part.edits.is_empty() { edits.get_or_insert(row.key().1, []).append(take part.edits) }
    spec done = (reached.0, reached.1 + 1)
  }

  prove every number: Number {
    if first <= number <= last {
      (edits.get(number) else []) == joined(@parts, host, number, 1_000)
    }
  } by {
    absent_parts_add_nothing(@parts, host, number, parts_done(number, done), 1_000)
  }

  Run { first, last, edits }
}

// ## What the claims mean

// They're saved, and no other report is saved between them.
spec fn Register.is_listing(self, host: Name, listed: [Listed]) -> Bool {
  (every it in listed { @entry(host, it.number) == it.entry }) and every i in 1..listed.size {
    @is_last_before(host, listed[i - 1].number, listed[i].number)
  }
}

spec fn Register.is_read_right(self, host: Name, run: Run) -> Bool {
  every number: Number {
    if run.first <= number <= run.last {
      (run.edits.get(number) else []) == joined(@parts, host, number, 1_000)
    }
  }
}

// How many of a report's positions a walk has passed, once it's at this number and position.
spec fn parts_done(number: Number, at: (Int, Int)) -> Int {
  if number < at.0 { 1_000 } else if number == at.0 { at.1 } else { 0 }
}
