// Answers an administrator's questions, as lines of text. README.md describes each.
import ./onset
import ./question { Question }
import ./register { Register }
import ./report { Name, Setting }
import ./survey { Survey }
import ./wording

pub table Unanswerable | word: Str {
  unknown_host         | "unknown-host"
  unknown_role         | "unknown-role"
}

pub fn answer(register: Register, asked: Question) -> List<Text> {
  match asked.topic {
    :hosts => hosts(register, asked.time)
    :settings(host) => settings(register, host, asked.time)
    :history(host, setting) => history(register, host, setting, asked.time)
    :normal(role) => normal(survey_of(register, role, asked.time))
    :drift(role) => drift(register, survey_of(register, role, asked.time))
    :unusual(host) => unusual(register, host, asked.time)
  }
}

fn hosts(register: Register, time: Moment) -> List<Text> {
  register.host_names().map(host => wording.status(host, register.outline_at(host, time)))
}

fn settings(register: Register, host: Name, time: Moment) -> List<Text> {
  if not register.has_host(host) { fail Unanswerable.unknown_host }
  view = register.view_at(host, time)
  var lines: List<Text> = [wording.status(host, view)]
  for setting in view.settings.keys().sorted() {
    lines.push("set {setting} {wording.value(view.settings.get(setting))}")
  }

  lines
}

fn history(register: Register, host: Name, setting: Setting, time: Moment) -> List<Text> {
  if not register.has_host(host) { fail Unanswerable.unknown_host }
  var lines = List<Text>(), previous = ""
  register.follow(host, Set.of([setting]), time, (since, view, _) => {
    state = wording.state(view, setting)
    if state != previous { lines.push("{wording.moment(since)} {state}") }
    previous = state
  })

  lines
}

fn survey_of(register: Register, role: Name, time: Moment) -> Survey {
  if register.hosts_ever_in(role).is_empty() { fail Unanswerable.unknown_role }
  Survey(register, role, time)
}

fn normal(survey: Survey) -> List<Text> {
  var lines: List<Text> = [wording.turnout(survey)]
  for setting in survey.norms.verdicts.keys().sorted() {
    lines.push(wording.verdict(survey, setting))
  }

  lines
}

fn drift(register: Register, survey: Survey) -> List<Text> {
  var lines: List<Text> = [wording.turnout(survey)]
  for host, outline in survey.members {
    if not outline.is_certain() { lines.push("abstains {wording.status(host, outline)}") }
  }

  for setting in survey.norms.verdicts.keys().sorted() {
    if survey.norms.verdict(setting) is :split { lines.push(wording.verdict(survey, setting)) }
  }

  for group in survey.groups(register) {
    lines.push("group {group.hosts.join(" ")}")
    for found in group.deviations { lines.push("  {wording.deviation(survey, found)}") }
  }

  lines
}

fn unusual(register: Register, host: Name, time: Moment) -> List<Text> {
  if not register.has_host(host) { fail Unanswerable.unknown_host }
  outline = register.outline_at(host, time)
  var lines: List<Text> = [wording.status(host, outline)]
  if not outline.is_certain() { return lines }

  role = outline.role else panic("a host that's certain has a role")
  survey = Survey(register, role, time)
  deviations = survey.deviations(register, host)
  onsets = onset.find(register, host, role, deviations.map(found => found.setting), time)
  lines.push(wording.turnout(survey))
  for found in deviations {
    began = onsets.get(found.setting) else panic("the replay ends with the survey's own vote")
    lines.push("{wording.deviation(survey, found)} {wording.beginning(began)}")
  }

  lines
}
