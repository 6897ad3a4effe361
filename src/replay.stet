// Rebuilds a host's settings from its reports, and finds which reports are missing.
import ./report { Edit, Name, Report, Setting }

// A run of reports that haven't arrived, or not in full.
pub data Gap { first: Int, last: Int }

// What a host's reports add up to, before number `next_number`. It knows nothing of conflicts or
// silence, so it can't say whether the host is certain or may vote. That takes a View.
//
// `role` is none until there's a whole snapshot, and `gaps` has those since the latest one.
// `last_report` is the date of the latest report that's saved, if only in part.
pub type Replay {
  pub readonly role: Name? = none,
  pub readonly settings: Map<Setting, Text> = Map(),
  pub readonly gaps: List<Gap> = [],
  pub readonly next_number: Int = 1,
  pub readonly last_report: Moment? = none,
}

pub fn Replay.new() -> Replay { Replay {} }

// There's a whole snapshot, and no number is missing since.
pub fn Replay.is_complete(self) -> Bool { @role is not none and @gaps.is_empty() }

// Hands over the role, the settings and the gaps, without copying them.
pub fn Replay.finish(take self) -> (Name?, Map<Setting, Text>, List<Gap>) {
  Replay { role, settings, gaps, .. } = take self
  (role, settings, gaps)
}

// Records that any reports from `next_number` up to just before `number` are missing.
pub fn Replay.skip_to(edit self, number: Int) {
  require number >= @next_number

  if number == @next_number { return }
  if edit @gaps.last() is some(gap) and gap.last == @next_number - 1 {
    gap.last = number - 1
  } else {
    @gaps.push(Gap { first: @next_number, last: number - 1 })
  }

  @next_number = number
}

pub fn Replay.apply(edit self, report: Report) {
  require report.number >= @next_number

  claim @next_number == report.number + 1
  claim @is_complete()
    == (report.edits is not none
      and (report.kind is :snapshot(_)
        or (old @is_complete() and report.number == old @next_number)))
  claim @role == role_after(old @role, report)
  claim @last_report == report.time
  claim every setting: Setting {
    @settings.get(setting) == after_report((old @settings).get(setting), report, setting)
  }

  @skip_to(report.number)
  @last_report = report.time
  edits = report.edits else return @skip_to(report.number + 1)
  if report.kind is :snapshot(role) {
    @role = role
    @settings.clear()
    @gaps.clear()
  }

  apply_edits(edit @settings, edits)
  @next_number = report.number + 1
}

fn apply_edits(edit settings: Map<Setting, Text>, edits: [Edit]) {
  claim every setting: Setting {
    settings.get(setting) == after_edits((old settings).get(setting), edits, setting)
  }

  for Edit { setting: name, value } in edits {
    match value {
      some(text) => settings.put(name, text)
      none => _ = settings.swap_remove(name)
    }
  }
}

// Adds the settings whose values may change when this report is applied.
pub fn Replay.add_edited_by(self, report: Report, edit edited: Set<Setting>) {
  claim every setting: Setting {
    before = @settings.get(setting)
    if (old edited).has(setting) or after_report(before, report, setting) != before {
      edited.has(setting)
    }
  }

  edits = report.edits else return
  if report.kind is :snapshot(_) {
    for name, _ in @settings { edited.add(name) }
  }

  for each_edit in edits { edited.add(each_edit.setting) }
}

// Leaves out the edits to other settings.
pub fn only(report: Report, watched: Set<Setting>) -> Report {
  claim result.number == report.number and result.time == report.time and result.kind == report.kind
  claim (result.edits is none) == (report.edits is none)
  claim every before: Text?, setting: Setting {
    if watched.has(setting) {
      after_report(before, result, setting) == after_report(before, report, setting)
    }
  }

  edits = report.edits else return report
  var kept = List<Edit>()
  for at, each_edit in edits {
    invariant every before: Text?, setting: Setting {
      if watched.has(setting) {
        after_edits(before, kept, setting) == after_edits(before, edits[..at], setting)
      }
    }

    if watched.has(each_edit.setting) { kept.push(each_edit) }
  }

  Report { number: report.number, time: report.time, kind: report.kind, edits: kept }
}

// Returns the edits that turn these settings into those of `later`.
pub fn Replay.edits_to(self, later: Replay) -> List<Edit> {
  claim every setting: Setting {
    after_edits(@settings.get(setting), result, setting) == later.settings.get(setting)
  }

  var edits = List<Edit>()
  for name, _ in @settings {
    invariant every setting: Setting {
      after_edits(@settings.get(setting), edits, setting)
        == if _rest.has(setting) or later.settings.has(setting) {
          @settings.get(setting)
        } else {
          none
        }
    }

    if not later.settings.has(name) { edits.push(Edit { setting: name, value: none }) }
  }

  for name, value in later.settings {
    invariant every setting: Setting {
      after_edits(@settings.get(setting), edits, setting)
        == if _rest.has(setting) { @settings.get(setting) } else { later.settings.get(setting) }
    }

    if @settings.get(name) != value { edits.push(Edit { setting: name, value }) }
  }

  edits
}

// Replays a host up to some time. `reports` has those that are dated up to then, in order, and
// may leave out any before a whole snapshot. `next_number` is the first that's known to be later.
// A missing report with a lower number may have been made by then, so it counts as a gap.
pub fn rebuild(reports: [Report], next_number: Int) -> Replay {
  claim result.is_complete() == is_unbroken(reports, next_number)
  claim result.role == replayed_role(reports)
  claim result.last_report == reports.last()?.time
  claim every setting: Setting { result.settings.get(setting) == replayed(reports, setting) }

  var replay = Replay.new()
  for at, report in reports {
    invariant replay.is_complete() == is_unbroken(reports[..at], replay.next_number)
    invariant replay.role == replayed_role(reports[..at])
    invariant replay.last_report == reports[..at].last()?.time
    invariant every number: Int {
      if is_unbroken(reports[..at], number) { number == replay.next_number }
    }

    replay.apply(report)
  }

  replay.skip_to(next_number)
  replay
}

// ## What the claims mean

// There's a whole snapshot, and then every number up to just before `next_number`, each in full.
pub spec fn is_unbroken(reports: [Report], next_number: Int) -> Bool {
  last = reports.last() else return false
  last.number + 1 == next_number
    and last.edits is not none
    and (last.kind is :snapshot(_) or is_unbroken(reports[..reports.size - 1], last.number))
}

pub spec fn after_edits(before: Text?, edits: [Edit], setting: Setting) -> Text? {
  last = edits.last() else return before
  if last.setting == setting {
    last.value
  } else {
    after_edits(before, edits[..edits.size - 1], setting)
  }
}

pub spec fn after_report(before: Text?, report: Report, setting: Setting) -> Text? {
  edits = report.edits else return before
  after_edits(if report.kind is :snapshot(_) { none } else { before }, edits, setting)
}

pub spec fn replayed(reports: [Report], setting: Setting) -> Text? {
  last = reports.last() else return none
  after_report(replayed(reports[..reports.size - 1], setting), last, setting)
}

pub spec fn role_after(before: Name?, report: Report) -> Name? {
  if report.edits is not none and report.kind is :snapshot(role) { role } else { before }
}

pub spec fn replayed_role(reports: [Report]) -> Name? {
  last = reports.last() else return none
  role_after(replayed_role(reports[..reports.size - 1]), last)
}
