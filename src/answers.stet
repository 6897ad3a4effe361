// Answers an administrator's questions, as lines of text. README.md describes each.
import ./as_of { AsOf }
import ./findings
import ./question { Question }
import ./register { Register }
import ./report { Name, Setting }
import ./waiver { WaiverTime }
import ./wording

pub table Unanswerable | word: Str {
  unknown_host         | "unknown-host"
  unknown_role         | "unknown-role"
}

pub fn answer(
  register: Register,
  asked: Question,
  now: Moment,
  silent_after: Duration?,
) -> List<Text> {
  as_of = asked.as_of(now, silent_after)
  hiding = asked.hiding(now)
  match asked.topic {
    :hosts => hosts(register, as_of)
    :settings(host) => settings(register, known_host(register, host), as_of)
    :history(host, setting) => history(register, known_host(register, host), setting, as_of)
    :normal(role) =>
      wording.lines(findings.normal(register, known_role(register, role), as_of, hiding))
    :drift(role) =>
      wording.lines(findings.drift(register, known_role(register, role), as_of, hiding))
    :unusual(host) =>
      wording.lines(findings.unusual(register, known_host(register, host), as_of, hiding))
    :waivers(role) => waivers(register, known_role(register, role), asked.waiver_time(now))
  }
}

fn known_host(register: Register, host: Name) -> Name {
  if register.has_host(host) { host } else { fail Unanswerable.unknown_host }
}

fn known_role(register: Register, role: Name) -> Name {
  if register.has_role(role) { role } else { fail Unanswerable.unknown_role }
}

fn hosts(register: Register, as_of: AsOf) -> List<Text> {
  register.host_names().map(host => wording.status(host, register.outline_at(host, as_of)))
}

fn settings(register: Register, host: Name, as_of: AsOf) -> List<Text> {
  view = register.view_at(host, as_of)
  var lines: List<Text> = [wording.status(host, view)]
  for setting in view.settings.keys().sorted() {
    lines.push("set {setting} {wording.value(view.settings.get(setting))}")
  }

  lines
}

fn history(register: Register, host: Name, setting: Setting, as_of: AsOf) -> List<Text> {
  var lines = List<Text>(), previous = ""
  register.follow(host, Set.of([setting]), as_of.reports_through, phase => {
    state = wording.state(phase, setting)
    if state != previous { lines.push("{wording.moment(phase.since)} {state}") }
    previous = state
  })

  lines
}

fn waivers(register: Register, role: Name, judged: WaiverTime) -> List<Text> {
  register.waivers_for(role).map(((number, saved)) => wording.listing(number, saved, judged))
}
