// Follows a few of a host's settings through its whole history.
import ./register { Register }
import ./report { Name, Report, Setting }
import ./view { View }

// What's known of a host from `since` until the next phase. `view` has only the watched settings.
pub data Phase { since: Moment, view: View }

// Returns a phase for each time, up to `until`, at which the host's role, its certainty or a
// watched setting changed. Reports that have the same time take effect together.
pub fn phases(register: Register, host: Name, watched: Set<Setting>, until: Moment) -> List<Phase> {
  var found = List<Phase>(), view = View.new(), latest: Moment? = none
  next_number = register.scan_reports(host, until, report => {
    // A gap may have begun as early as the report before it, so it's part of that one's phase.
    view.skip_to(report.number)
    if latest is some(time) and time < report.time { add_if_new(edit found, time, view) }

    edits = report.edits.map(all => all.filter(it => watched.has(it.setting)))
    view.apply(Report { number: report.number, time: report.time, kind: report.kind, edits })
    latest = report.time
  })

  if latest is some(time) {
    view.skip_to(next_number)
    add_if_new(edit found, time, view)
  }

  found
}

fn add_if_new(edit found: List<Phase>, since: Moment, view: View) {
  if found.last() is some(last) and looks_the_same(last.view, view) { return }
  found.push(Phase { since, view })
}

// Nothing is said of an uncertain host's settings, so changes to them make no new phase.
fn looks_the_same(a: View, b: View) -> Bool {
  a.role == b.role
    and a.is_certain() == b.is_certain()
    and (not a.is_certain() or a.settings == b.settings)
}
