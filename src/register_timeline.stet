// Follows some of a host's settings through its whole history.
part of register

// A host from one time until the next at which it has reports or conflicts. `rebuilt` has only the
// settings that are watched, and `edited` those whose values may differ from the phase before.
pub data Phase { since: Moment, rebuilt: read Replay, is_certain: Bool, edited: read Set<Setting> }

// Calls `observe` with each of a host's phases that begins by `until`. Reports and conflicts with
// the same time take effect together.
pub fn Register.follow(self, host: Name, watched: Set<Setting>, until: Moment, observe: fn(Phase)) {
  // **A host's history agrees with asking about each time,** though only this reads the shortcuts.
  claim before tell(phase, _) {
    if @is_valid() {
      phase.since <= until
        and phase.is_certain == @is_certain_at(host, phase.since)
        and @is_watched_replay(phase.rebuilt, host, @count_at(host, phase.since), watched)
    }
  }

  last = @last_possible(host, until)
  var rebuilt = Replay.new(), edited = Set<Setting>()
  var conflicts = ConflictWalk { all: @conflicts_through(host, until) }, snapshot: Stamp? = none
  var history = @history(host, last)
  while history.next() is some(step) {
    invariant identical(history.batch.register, self) and history.batch.host == host
    invariant history.last == last and history.previous == rebuilt.next_number - 1
    invariant rebuilt.last_report == @entry(host, rebuilt.next_number - 1)?.header.time
    invariant if @is_valid() {
      @is_watched_replay(rebuilt, host, rebuilt.next_number - 1, watched)
    }

    // That snapshot alone decides which conflicts hold.
    invariant @is_latest_snapshot(snapshot, host, rebuilt.next_number - 1)
    invariant if @is_valid() {
      @are_conflicts_through(conflicts.all, host, until)
        and conflicts.has_only_passed(rebuilt.last_report)
    }

    report = replay.only(step.report, watched)

    // A gap may have begun as early as the report before it, so it counts from that one's time.
    spec done = rebuilt.next_number - 1
    prove @has_none_between(host, done, report.number)
    spec start = rebuilt.last_report
    prove if @is_valid() { (start else report.time) <= report.time <= until }
    @skip_missing(edit rebuilt, host, report.number, watched)
    prove if @is_valid() {
      @is_stretch(host, start, report.time, until, report.number - 1, conflicts.all, snapshot)
    } by {
      stretch_between(
        self,
        host,
        done,
        report.number - 1,
        report.time,
        until,
        conflicts.all,
        snapshot,
      )
    }

    tell_until(report.time, rebuilt, edit edited, edit conflicts, snapshot, observe)

    rebuilt.add_edited_by(report, edit edited)
    @apply_watched(edit rebuilt, host, report, watched)
    if step.is_whole_snapshot {
      snapshot = Stamp { time: report.time, number: report.number }
    }
  }

  spec done = rebuilt.next_number - 1
  @skip_missing(edit rebuilt, host, last + 1, watched)
  prove if @is_valid() {
    @is_stretch(host, rebuilt.last_report, none, until, last, conflicts.all, snapshot)
  } by {
    stretch_between(self, host, done, last, none, until, conflicts.all, snapshot)
  }

  tell_until(none, rebuilt, edit edited, edit conflicts, snapshot, observe)
}

// Tells of the phase that begins with the latest report in `rebuilt`, if there is one, and of each
// that a conflict begins before `end`. That's the next report's time, or none after the last.
fn tell_until(
  end: Moment?,
  rebuilt: Replay,
  edit edited: Set<Setting>,
  edit conflicts: ConflictWalk,
  snapshot: Stamp?,
  observe: fn(Phase),
) {
  spec start = rebuilt.last_report
  spec is_ready = (old conflicts).has_only_passed(start)
  claim conflicts.all == old conflicts.all
  claim if is_ready and end is some(limit) and (start else limit) <= limit {
    conflicts.has_only_passed(limit)
  }

  var next = rebuilt.last_report else conflicts.next_time()
  while next is some(time) {
    invariant conflicts.all == old conflicts.all
    invariant if is_ready and next is some(due) {
      conflicts.has_only_passed(due)
        and is_between(due, start, none)
        and (due == start or conflicts.next_time() == due)
    }

    invariant if is_ready and end is some(limit) and (start else limit) <= limit {
      conflicts.has_only_passed(limit)
    }

    if end is some(limit) and time >= limit { return }
    conflicts.pass_through(time)
    has_conflict = conflicts.any_holds(snapshot)
    prove if is_ready {
      has_conflict == not are_all_ended(conflicts.all, time, snapshot)
    }

    is_certain = rebuilt.is_complete() and not has_conflict
    tell(Phase { since: time, rebuilt, is_certain, edited }, observe)
    edited.clear()
    next = conflicts.next_time()
  }
}

// A claim can't name a callback's calls, so they all go through here.
fn tell(phase: Phase, observe: fn(Phase)) { observe(phase) }

fn Register.skip_missing(self, edit rebuilt: Replay, host: Name, next: Int, watched: Set<Setting>) {
  claim rebuilt.next_number == next
  claim if old rebuilt.next_number >= 1
      and @has_none_between(host, old rebuilt.next_number - 1, next)
      and @is_watched_replay(old rebuilt, host, old rebuilt.next_number - 1, watched) {
    @is_watched_replay(rebuilt, host, next - 1, watched)
  }

  spec done = rebuilt.next_number - 1
  rebuilt.skip_to(next)
  prove if done >= 0 and @has_none_between(host, done, next) {
    @role_after(host, next - 1) == @role_after(host, done) and every setting: Setting {
      @value_after(host, next - 1, setting) == @value_after(host, done, setting)
    }
  } by {
    missing_reports_change_nothing(self, host, done, next - 1)
  }
}

fn Register.apply_watched(
  self,
  edit rebuilt: Replay,
  host: Name,
  report: Report,
  watched: Set<Setting>,
) {
  require rebuilt.next_number == report.number

  claim rebuilt.next_number == report.number + 1
  claim if @is_watched_replay(old rebuilt, host, report.number - 1, watched)
      and @has_watched_effect(host, report, watched) {
    @is_watched_replay(rebuilt, host, report.number, watched)
  }

  rebuilt.apply(report)
}

// ## What the claims mean

spec fn Register.is_watched_replay(
  self,
  rebuilt: Replay,
  host: Name,
  count: Int,
  watched: Set<Setting>,
) -> Bool {
  rebuilt.is_complete() == @is_complete_after(host, count)
    and rebuilt.role == @role_after(host, count)
    and every setting: Setting {
      if watched.has(setting) {
        rebuilt.settings.get(setting) == @value_after(host, count, setting)
      }
    }
}

// It does to the watched settings, the role and the host's gaps what the saved report does.
spec fn Register.has_watched_effect(
  self,
  host: Name,
  report: Report,
  watched: Set<Setting>,
) -> Bool {
  count = report.number
  @is_complete_after(host, count)
      == (report.edits is not none
        and (report.kind is :snapshot(_) or @is_complete_after(host, count - 1)))
    and @role_after(host, count) == replay.role_after(@role_after(host, count - 1), report)
    and every setting: Setting, before: Text? {
      if watched.has(setting) and before == @value_after(host, count - 1, setting) {
        replay.after_report(before, report, setting) == @value_after(host, count, setting)
      }
    }
}

spec fn is_between(time: Moment, start: Moment?, end: Moment?) -> Bool {
  (start else time) <= time and if end is some(limit) { time < limit }
}

// Between those times the host has made `count` reports, and `snapshot` decides its conflicts.
spec fn Register.is_stretch(
  self,
  host: Name,
  start: Moment?,
  end: Moment?,
  until: Moment,
  count: Int,
  conflicts: [Stamp],
  snapshot: Stamp?,
) -> Bool {
  every time: Moment {
    if is_between(time, start, end) and time <= until {
      @count_at(host, time) == count
        and are_all_ended(conflicts, time, snapshot) == not @has_conflict_at(host, time)
    }
  }
}

// From a saved report's time until a later one's, the count takes in those that are missing
// between.
proof fn stretch_between(
  register: Register,
  host: Name,
  saved: Int,
  count: Int,
  end: Moment?,
  until: Moment,
  conflicts: [Stamp],
  snapshot: Stamp?,
) {
  require register.is_valid() and register.are_conflicts_through(conflicts, host, until)
  require (saved == 0 or register.entry(host, saved) is not none) and saved <= count
  require register.has_none_between(host, saved, count + 1)
  require register.is_latest_snapshot(snapshot, host, saved)
  require if end is none {
    count == register.count_at(host, until)
  } else {
    register.entry(host, count + 1)?.header.time == end
  }

  spec start = register.entry(host, saved)?.header.time
  claim register.is_stretch(host, start, end, until, count, conflicts, snapshot)

  // The count stands still, and so the same snapshot is the latest throughout.
  prove every time: Moment {
    if is_between(time, start, end) and time <= until {
      register.count_at(host, time) == count
        and are_all_ended(conflicts, time, snapshot) == not register.has_conflict_at(host, time)
    }
  } by {
    if is_between(time, start, end) and time <= until {
      // This is why one snapshot is enough, where the rule speaks of any.
      latest_snapshot_decides(register, host, conflicts, until, snapshot, time)
    }
  }
}
