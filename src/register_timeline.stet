// Follows some of a host's settings through its whole history.
part of register

// Calls `observe` for each time, up to `until`, at which the host has reports or conflicts.
// Those with the same time take effect together. It's given the view from then on, which has only
// the watched settings and at most one of its conflicts, and the settings whose values may have
// changed since the call before. It's never marked silent, though it has its `last_report`.
pub fn Register.follow(
  self,
  host: Name,
  watched: Set<Setting>,
  until: Moment,
  observe: fn(Moment, View, Set<Setting>),
) {
  // **A host's history agrees with asking about each time,** though only this reads the shortcuts.
  claim before tell(time, told, _, _) {
    if @is_valid() {
      time <= until
        and told.is_certain() == @is_certain_at(host, time)
        and @is_watched_view(told, host, @count_at(host, time), watched)
    }
  }

  last = @last_possible(host, until)
  var replay = View.new(), latest: Moment? = none, edited = Set<Setting>()
  var conflicts = ConflictWalk { all: @conflicts_through(host, until) }, snapshot: Stamp? = none
  var history = @history(host, last)
  while history.next() is some(step) {
    invariant identical(history.batch.register, self) and history.batch.host == host
    invariant history.last == last and history.previous == replay.next_number - 1
    invariant latest == @entry(host, replay.next_number - 1)?.header.time
    invariant if @is_valid() {
      @is_watched_view(replay, host, replay.next_number - 1, watched)
    }

    invariant @is_latest_snapshot(snapshot, host, replay.next_number - 1)
    invariant if @is_valid() {
      @are_conflicts_through(conflicts.all, host, until) and conflicts.has_only_passed(latest)
    }

    report = view.only(step.report, watched)

    // A gap may have begun as early as the report before it, so it counts from that one's time.
    spec done = replay.next_number - 1
    prove @has_none_between(host, done, report.number)
    prove if @is_valid() { (latest else report.time) <= report.time <= until }
    @skip_missing(edit replay, host, report.number, watched)
    prove if @is_valid() {
      @is_stretch(host, latest, report.time, until, report.number - 1, conflicts.all, snapshot)
    } by {
      stretch_between(
        self,
        host,
        done,
        report.number - 1,
        report.time,
        until,
        conflicts.all,
        snapshot,
      )
    }

    tell_between(latest, report.time, edit replay, edit edited, edit conflicts, snapshot, observe)

    replay.add_edited_by(report, edit edited)
    @apply_watched(edit replay, host, report, watched)
    latest = report.time
    if step.is_whole_snapshot {
      snapshot = Stamp { time: report.time, number: report.number }
    }
  }

  spec done = replay.next_number - 1
  @skip_missing(edit replay, host, last + 1, watched)
  prove if @is_valid() {
    @is_stretch(host, latest, none, until, last, conflicts.all, snapshot)
  } by {
    stretch_between(self, host, done, last, none, until, conflicts.all, snapshot)
  }

  tell_between(latest, none, edit replay, edit edited, edit conflicts, snapshot, observe)
}

// Tells of the time of one report, and of each conflict from then until just before the next
// report. `start` is none before the first report, and `end` is none after the last.
fn tell_between(
  start: Moment?,
  end: Moment?,
  edit view: View,
  edit edited: Set<Setting>,
  edit conflicts: ConflictWalk,
  snapshot: Stamp?,
  observe: fn(Moment, View, Set<Setting>),
) {
  spec is_ready = (old conflicts).has_only_passed(start)
  claim conflicts.all == old conflicts.all
  claim if is_ready and end is some(limit) and (start else limit) <= limit {
    conflicts.has_only_passed(limit)
  }

  var next = start else conflicts.next_time()
  while next is some(time) {
    invariant conflicts.all == old conflicts.all
    invariant view.next_number == old view.next_number and view.role == old view.role
    invariant view.gaps == old view.gaps and identical(view.settings, old view.settings)
    invariant if is_ready and next is some(due) {
      conflicts.has_only_passed(due)
        and is_between(due, start, none)
        and (due == start or conflicts.next_time() == due)
    }

    invariant if is_ready and end is some(limit) and (start else limit) <= limit {
      conflicts.has_only_passed(limit)
    }

    if end is some(limit) and time >= limit { return }
    conflicts.pass_through(time)
    view.set_conflicts(conflicts.one_holding(snapshot))
    prove if is_ready {
      view.conflicts.is_empty() == are_all_ended(conflicts.all, time, snapshot)
    }

    tell(time, view, edited, observe)
    edited.clear()
    next = conflicts.next_time()
  }
}

// A claim can't name a callback's calls, so they all go through here.
fn tell(time: Moment, view: View, edited: Set<Setting>, observe: fn(Moment, View, Set<Setting>)) {
  observe(time, view, edited)
}

fn Register.skip_missing(self, edit view: View, host: Name, next: Int, watched: Set<Setting>) {
  claim view.next_number == next
  claim if old view.next_number >= 1
      and @has_none_between(host, old view.next_number - 1, next)
      and @is_watched_view(old view, host, old view.next_number - 1, watched) {
    @is_watched_view(view, host, next - 1, watched)
  }

  spec done = view.next_number - 1
  view.skip_to(next)
  prove if done >= 0 and @has_none_between(host, done, next) {
    @role_after(host, next - 1) == @role_after(host, done) and every setting: Setting {
      @value_after(host, next - 1, setting) == @value_after(host, done, setting)
    }
  } by {
    missing_reports_change_nothing(self, host, done, next - 1)
  }
}

fn Register.apply_watched(
  self,
  edit view: View,
  host: Name,
  report: Report,
  watched: Set<Setting>,
) {
  require view.next_number == report.number

  claim view.next_number == report.number + 1
  claim if @is_watched_view(old view, host, report.number - 1, watched)
      and @has_watched_effect(host, report, watched) {
    @is_watched_view(view, host, report.number, watched)
  }

  view.apply(report)
}

// ## What the claims mean

spec fn Register.is_watched_view(
  self,
  view: View,
  host: Name,
  count: Int,
  watched: Set<Setting>,
) -> Bool {
  view.is_complete() == @is_complete_after(host, count)
    and view.role == @role_after(host, count)
    and every setting: Setting {
      if watched.has(setting) {
        view.settings.get(setting) == @value_after(host, count, setting)
      }
    }
}

// It does to the watched settings, the role and the host's gaps what the saved report does.
spec fn Register.has_watched_effect(
  self,
  host: Name,
  report: Report,
  watched: Set<Setting>,
) -> Bool {
  count = report.number
  @is_complete_after(host, count)
      == (report.edits is not none
        and (report.kind is :snapshot(_) or @is_complete_after(host, count - 1)))
    and @role_after(host, count) == view.role_after(@role_after(host, count - 1), report)
    and every setting: Setting, before: Text? {
      if watched.has(setting) and before == @value_after(host, count - 1, setting) {
        view.after_report(before, report, setting) == @value_after(host, count, setting)
      }
    }
}

spec fn is_between(time: Moment, start: Moment?, end: Moment?) -> Bool {
  (start else time) <= time and if end is some(limit) { time < limit }
}

// Between those times the host has made `count` reports, and `snapshot` decides its conflicts.
spec fn Register.is_stretch(
  self,
  host: Name,
  start: Moment?,
  end: Moment?,
  until: Moment,
  count: Int,
  conflicts: [Stamp],
  snapshot: Stamp?,
) -> Bool {
  every time: Moment {
    if is_between(time, start, end) and time <= until {
      @count_at(host, time) == count
        and are_all_ended(conflicts, time, snapshot) == not @has_conflict_at(host, time)
    }
  }
}

// From a saved report's time until a later one's, the count takes in those that are missing
// between.
proof fn stretch_between(
  register: Register,
  host: Name,
  saved: Int,
  count: Int,
  end: Moment?,
  until: Moment,
  conflicts: [Stamp],
  snapshot: Stamp?,
) {
  require register.is_valid() and register.are_conflicts_through(conflicts, host, until)
  require (saved == 0 or register.entry(host, saved) is not none) and saved <= count
  require register.has_none_between(host, saved, count + 1)
  require register.is_latest_snapshot(snapshot, host, saved)
  require if end is none {
    count == register.count_at(host, until)
  } else {
    register.entry(host, count + 1)?.header.time == end
  }

  spec start = register.entry(host, saved)?.header.time
  claim register.is_stretch(host, start, end, until, count, conflicts, snapshot)

  // The count stands still, and so the same snapshot is the latest throughout.
  prove every time: Moment {
    if is_between(time, start, end) and time <= until {
      register.count_at(host, time) == count
        and are_all_ended(conflicts, time, snapshot) == not register.has_conflict_at(host, time)
    }
  } by {
    if is_between(time, start, end) and time <= until {
      prove register.count_at(host, time) == count
      latest_snapshot_decides(register, host, conflicts, until, snapshot, time)
    }
  }
}
