// Rebuilds a host's settings from its reports, and decides whether they're certain.
import ./report { Edit, Name, Number, Report, Setting }

// A run of reports that haven't arrived, or not in full.
pub data Gap { first: Int, last: Int }

// What's known of a host after some of its reports. `role` is none until there's a whole snapshot,
// and `gaps` has those since the latest one. `conflicts` has the numbers whose conflicts hold, in
// order. With a gap or a conflict, `settings` is only a best guess. `last_report` is the date of
// the latest that's saved, if only in part, and `silent_last` is the date that a silent host is
// shown with.
pub type View {
  pub readonly role: Name? = none,
  pub readonly settings: Map<Setting, Text> = Map(),
  pub readonly gaps: List<Gap> = [],
  pub readonly conflicts: List<Number> = [],
  pub readonly next_number: Int = 1,
  pub readonly last_report: Moment? = none,
  pub readonly silent_last: Moment? = none,
}

pub fn View.new() -> View { View {} }

// There's a whole snapshot, and no number is missing since.
pub fn View.is_complete(self) -> Bool { @role is not none and @gaps.is_empty() }

pub fn View.is_certain(self) -> Bool { @is_complete() and @conflicts.is_empty() }

pub fn View.is_silent(self) -> Bool { @silent_last is not none }

pub fn View.may_vote(self) -> Bool { @is_certain() and not @is_silent() }

pub fn View.outline(self) -> View { View { ..self, settings: Map() } }

pub fn View.set_conflicts(edit self, take numbers: List<Number>) { @conflicts = numbers }

pub fn View.set_silent(edit self, last_report: Moment?) { @silent_last = last_report }

// Records that any reports from `next_number` up to just before `number` are missing.
pub fn View.skip_to(edit self, number: Int) {
  require number >= @next_number

  if number == @next_number { return }
  if edit @gaps.last() is some(gap) and gap.last == @next_number - 1 {
    gap.last = number - 1
  } else {
    @gaps.push(Gap { first: @next_number, last: number - 1 })
  }

  @next_number = number
}

pub fn View.apply(edit self, report: Report) {
  require report.number >= @next_number

  claim @next_number == report.number + 1
  claim @is_complete()
    == (report.edits is not none
      and (report.kind is :snapshot(_)
        or (old @is_complete() and report.number == old @next_number)))
  claim @role == role_after(old @role, report)
  claim @last_report == report.time and @silent_last == old @silent_last
  claim every setting: Setting {
    @settings.get(setting) == after_report((old @settings).get(setting), report, setting)
  }

  @skip_to(report.number)
  @last_report = report.time
  edits = report.edits else return @skip_to(report.number + 1)
  if report.kind is :snapshot(role) {
    @role = role
    @settings.clear()
    @gaps.clear()
  }

  apply_edits(edit @settings, edits)
  @next_number = report.number + 1
}

fn apply_edits(edit settings: Map<Setting, Text>, edits: [Edit]) {
  claim every setting: Setting {
    settings.get(setting) == after_edits((old settings).get(setting), edits, setting)
  }

  for Edit { setting: name, value } in edits {
    match value {
      some(text) => settings.put(name, text)
      none => _ = settings.swap_remove(name)
    }
  }
}

// Adds the settings whose values may change when this report is applied.
pub fn View.add_edited_by(self, report: Report, edit edited: Set<Setting>) {
  claim every setting: Setting {
    before = @settings.get(setting)
    if (old edited).has(setting) or after_report(before, report, setting) != before {
      edited.has(setting)
    }
  }

  edits = report.edits else return
  if report.kind is :snapshot(_) {
    for name, _ in @settings { edited.add(name) }
  }

  for each_edit in edits { edited.add(each_edit.setting) }
}

// Leaves out the edits to other settings.
pub fn only(report: Report, watched: Set<Setting>) -> Report {
  claim result.number == report.number and result.time == report.time and result.kind == report.kind
  claim (result.edits is none) == (report.edits is none)
  claim every before: Text?, setting: Setting {
    if watched.has(setting) {
      after_report(before, result, setting) == after_report(before, report, setting)
    }
  }

  edits = report.edits else return report
  var kept = List<Edit>()
  for at, each_edit in edits {
    invariant every before: Text?, setting: Setting {
      if watched.has(setting) {
        after_edits(before, kept, setting) == after_edits(before, edits[..at], setting)
      }
    }

    if watched.has(each_edit.setting) { kept.push(each_edit) }
  }

  Report { number: report.number, time: report.time, kind: report.kind, edits: kept }
}

// Returns the edits that turn these settings into those of `later`.
pub fn View.edits_to(self, later: View) -> List<Edit> {
  claim every setting: Setting {
    after_edits(@settings.get(setting), result, setting) == later.settings.get(setting)
  }

  var edits = List<Edit>()
  for name, _ in @settings {
    invariant every setting: Setting {
      after_edits(@settings.get(setting), edits, setting)
        == if _rest.has(setting) or later.settings.has(setting) {
          @settings.get(setting)
        } else {
          none
        }
    }

    if not later.settings.has(name) { edits.push(Edit { setting: name, value: none }) }
  }

  for name, value in later.settings {
    invariant every setting: Setting {
      after_edits(@settings.get(setting), edits, setting)
        == if _rest.has(setting) { @settings.get(setting) } else { later.settings.get(setting) }
    }

    if @settings.get(name) != value { edits.push(Edit { setting: name, value }) }
  }

  edits
}

// Returns a host's view at some time. `reports` has those that are dated up to then, in order, and
// may leave out any before a whole snapshot. `next_number` is the first that's known to be later.
// A missing report with a lower number may have been made by then, so it counts as a gap.
pub fn rebuild(reports: [Report], next_number: Int) -> View {
  claim result.is_complete() == is_unbroken(reports, next_number)
  claim result.role == replayed_role(reports)
  claim result.last_report == reports.last()?.time and not result.is_silent()
  claim every setting: Setting { result.settings.get(setting) == replayed(reports, setting) }

  var view = View.new()
  for at, report in reports {
    invariant view.is_complete() == is_unbroken(reports[..at], view.next_number)
    invariant view.role == replayed_role(reports[..at])
    invariant view.last_report == reports[..at].last()?.time and not view.is_silent()
    invariant every number: Int {
      if is_unbroken(reports[..at], number) { number == view.next_number }
    }

    view.apply(report)
  }

  view.skip_to(next_number)
  view
}

// ## What the claims mean

// There's a whole snapshot, and then every number up to just before `next_number`, each in full.
pub spec fn is_unbroken(reports: [Report], next_number: Int) -> Bool {
  last = reports.last() else return false
  last.number + 1 == next_number
    and last.edits is not none
    and (last.kind is :snapshot(_) or is_unbroken(reports[..reports.size - 1], last.number))
}

pub spec fn after_edits(before: Text?, edits: [Edit], setting: Setting) -> Text? {
  last = edits.last() else return before
  if last.setting == setting {
    last.value
  } else {
    after_edits(before, edits[..edits.size - 1], setting)
  }
}

pub spec fn after_report(before: Text?, report: Report, setting: Setting) -> Text? {
  edits = report.edits else return before
  after_edits(if report.kind is :snapshot(_) { none } else { before }, edits, setting)
}

pub spec fn replayed(reports: [Report], setting: Setting) -> Text? {
  last = reports.last() else return none
  after_report(replayed(reports[..reports.size - 1], setting), last, setting)
}

pub spec fn role_after(before: Name?, report: Report) -> Name? {
  if report.edits is not none and report.kind is :snapshot(role) { role } else { before }
}

pub spec fn replayed_role(reports: [Report]) -> Name? {
  last = reports.last() else return none
  role_after(replayed_role(reports[..reports.size - 1]), last)
}

// **Nothing false is certain.** Whichever of a host's reports are lost, wholly or in part, a view
// that's certain has the value that the host's own full log gives.
pub proof fn certain_is_true(
  sent: [Report],
  received: [Report],
  next_number: Int,
  setting: Setting,
) {
  require every report in received {
    report.number <= sent.size and (report.edits is none or report == sent[report.number - 1])
  }

  require is_unbroken(received, next_number)

  claim 1 <= next_number <= sent.size + 1
  claim replayed(received, setting) == replayed(sent[..next_number - 1], setting)

  if received.last() is some(last) and last.kind is :change {
    certain_is_true(sent, received[..received.size - 1], last.number, setting)
  }
}
