// Answers an administrator's questions, as lines of text. README.md describes each.
import ./findings
import ./question { Question }
import ./register { Register }
import ./report { Name, Setting }
import ./silence { Silence }
import ./waiver { When }
import ./wording

pub table Unanswerable | word: Str {
  unknown_host         | "unknown-host"
  unknown_role         | "unknown-role"
}

pub fn answer(
  register: Register,
  asked: Question,
  now: Moment,
  silent_after: Duration?,
) -> List<Text> {
  (time, when) = (asked.time_for_reports(), asked.time_for_waivers(now))
  silence = asked.silence(silent_after, now)
  hiding: When? = if asked.shows_all { none } else { when }
  match asked.topic {
    :hosts => hosts(register, time, silence)
    :settings(host) => settings(register, known_host(register, host), time, silence)
    :history(host, setting) => history(register, known_host(register, host), setting, time)
    :normal(role) =>
      wording.lines(findings.normal(register, known_role(register, role), time, silence, hiding))
    :drift(role) =>
      wording.lines(findings.drift(register, known_role(register, role), time, silence, hiding))
    :unusual(host) =>
      wording.lines(findings.unusual(register, known_host(register, host), time, silence, hiding))
    :waivers(role) => waivers(register, known_role(register, role), when)
  }
}

fn known_host(register: Register, host: Name) -> Name {
  if register.has_host(host) { host } else { fail Unanswerable.unknown_host }
}

fn known_role(register: Register, role: Name) -> Name {
  if register.has_role(role) { role } else { fail Unanswerable.unknown_role }
}

fn hosts(register: Register, time: Moment, silence: Silence?) -> List<Text> {
  register.host_names().map(host => wording.status(host, register.outline_at(host, time, silence)))
}

fn settings(register: Register, host: Name, time: Moment, silence: Silence?) -> List<Text> {
  view = register.view_at(host, time, silence)
  var lines: List<Text> = [wording.status(host, view)]
  for setting in view.settings.keys().sorted() {
    lines.push("set {setting} {wording.value(view.settings.get(setting))}")
  }

  lines
}

fn history(register: Register, host: Name, setting: Setting, time: Moment) -> List<Text> {
  var lines = List<Text>(), previous = ""
  register.follow(host, Set.of([setting]), time, phase => {
    state = wording.state(phase, setting)
    if state != previous { lines.push("{wording.moment(phase.since)} {state}") }
    previous = state
  })

  lines
}

fn waivers(register: Register, role: Name, when: When) -> List<Text> {
  register.waivers_for(role).map(((number, saved)) => wording.listing(number, saved, when))
}
