// Works out what's known of a host at one time.
part of register

// How much of a host to rebuild. It's much quicker with no settings.
type Detail = outline | settings | settings_if_in(role: Name)

fn Detail.has_settings(self, role: Name?) -> Bool {
  match self {
    :outline => false
    :settings => true
    :settings_if_in(wanted) => role == wanted
  }
}

// What's known of a host at a time, which includes any reports that are dated exactly then.
pub fn Register.view_at(self, host: Name, as_of: AsOf) -> View {
  claim if @is_valid() { @is_view_at(result, host, as_of) }

  @known_at(host, as_of, :settings)
}

// The same with no settings.
pub fn Register.outline_at(self, host: Name, as_of: AsOf) -> View {
  claim if @is_valid() { @is_outline_at(result, host, as_of) }

  @known_at(host, as_of, :outline)
}

// A host's view if it had this role. Otherwise its settings aren't read.
pub fn Register.member_at(self, role: Name, host: Name, as_of: AsOf) -> View? {
  claim if @is_valid() {
    (result is not none) == (@role_at(host, as_of.reports_through) == role)
  }

  claim if @is_valid() and result is some(member) { @is_view_at(member, host, as_of) }

  known = @known_at(host, as_of, :settings_if_in(role))
  if known.role == role { known } else { none }
}

fn Register.known_at(self, host: Name, as_of: AsOf, detail: Detail) -> View {
  require as_of.silence is not some(rule) or rule.judged_at <= as_of.reports_through

  claim if @is_valid() { @is_outline_at(result, host, as_of) }
  claim if @is_valid() and detail.has_settings(result.role) { @is_view_at(result, host, as_of) }

  count = @last_possible(host, as_of.reports_through)
  rebuilt = @replay_after(host, count, detail)
  silent_last = @last_report_if_silent(host, as_of.silence, rebuilt.last_report)
  View(rebuilt, @conflicts_at(host, as_of.reports_through, count), silent_last)
}

// `latest` is as for `last_report_by`.
fn Register.last_report_if_silent(self, host: Name, silence: Silence?, latest: Moment?) -> Moment? {
  rule = try silence
  last = @last_report_by(host, rule.judged_at, latest)
  if rule.start_after(last) is none { none } else { last }
}

// The date of a host's latest report up to `time`, given that of its latest up to then or later.
// They differ only if the host's clock is ahead of the server's, so there's seldom more to read.
fn Register.last_report_by(self, host: Name, time: Moment, latest: Moment?) -> Moment? {
  claim every later: Moment {
    if @is_valid() and later >= time and latest == @last_report_at(host, later) {
      result == @last_report_at(host, time)
    }
  }

  if (latest else time) <= time { return latest }
  @replay_after(host, @last_possible(host, time), :outline).last_report
}

// What the saved reports say of a host once it has made this many.
fn Register.replay_after(self, host: Name, count: Count, detail: Detail) -> Replay {
  claim if @has_entries_right() {
    result.is_complete() == @is_complete_after(host, count)
      and result.role == @role_after(host, count)
      and result.last_report == @last_report_after(host, count)
  }

  claim if @has_entries_right() and detail.has_settings(result.role) {
    every setting: Setting {
      result.settings.get(setting) == @value_after(host, count, setting)
    }
  }

  listed = @list_since_snapshot(host, count)
  reports = if detail.has_settings(listed.first()?.entry.role()) {
    @read_all(host, listed)
  } else {
    listed.map(it => it.report([]))
  }

  proof replay_matches(self, host, reports, count)
  replay.rebuild(reports, count + 1)
}
