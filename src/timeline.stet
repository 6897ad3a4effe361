// Follows some of a host's settings through its whole history.
import ./register { Register }
import ./report { Name, Report, Setting }
import ./view { View }

// Calls `observe` for each time, up to `until`, at which the host has reports. Those with the same
// time take effect together. It's given the view from then on, which has only the watched settings,
// and the ones to look at again: all of them if the host's role or certainty may have changed.
pub fn follow(
  register: Register,
  host: Name,
  watched: Set<Setting>,
  until: Moment,
  observe: fn(Moment, View, Set<Setting>),
) {
  var view = View.new(), latest: Moment? = none
  var was_certain = false, had_snapshot = false, edited = Set<Setting>()
  next_number = register.scan_reports(host, until, report => {
    // A gap may have begun as early as the report before it, so it counts from that one's time.
    view.skip_to(report.number)
    if latest is some(time) and time < report.time {
      is_all_new = had_snapshot or view.is_certain() != was_certain
      observe(time, view, if is_all_new { watched } else { edited })
      was_certain = view.is_certain()
      had_snapshot = false
      edited.clear()
    }

    edits = report.edits.map(all => all.filter(it => watched.has(it.setting)))
    for each_edit in edits else [] { edited.add(each_edit.setting) }
    if report.kind is :snapshot(_) { had_snapshot = true }
    view.apply(Report { number: report.number, time: report.time, kind: report.kind, edits })
    latest = report.time
  })

  if latest is some(time) {
    view.skip_to(next_number)
    observe(time, view, watched)
  }
}
