// Answers an administrator's questions, as lines of text. README.md describes each.
import ./question { Question }
import ./register { Register }
import ./report { Name }
import ./wording

pub table Unanswerable | word: Str {
  unknown_host         | "unknown-host"
}

pub fn answer(register: Register, asked: Question) -> List<Text> {
  match asked.topic {
    :hosts => hosts(register, asked.time)
    :settings(host) => settings(register, host, asked.time)
  }
}

fn hosts(register: Register, time: Moment) -> List<Text> {
  register.host_names().map(host => wording.status(host, register.outline_at(host, time)))
}

fn settings(register: Register, host: Name, time: Moment) -> List<Text> {
  if not register.has_host(host) { fail Unanswerable.unknown_host }
  view = register.view_at(host, time)
  var lines: List<Text> = [wording.status(host, view)]
  for setting in view.settings.keys().sorted() {
    lines.push("set {setting} {wording.value(view.settings.get(setting))}")
  }

  lines
}
