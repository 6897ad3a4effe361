// How things are written in answers.
import json
import time
import ./findings { Difference, Finding, Findings, Score }
import ./onset { Onset }
import ./register { Phase }
import ./report { Name, Number, Setting }
import ./view { View }
import ./waiver { Act, Pattern, Waiver, WaiverNumber, WaiverTime }

// A value is a JSON string, and the lack of one is `absent`. Values come from hosts, so whatever
// could control the administrator's terminal is escaped.
pub fn value(text: Text?) -> Text {
  var shown = ""
  for c in json.quote(text else return "absent").chars {
    if c.is_unsafe_to_print() { shown.add(escaped(Int(c))) } else { shown.push_char(c) }
  }

  shown
}

// Past four digits, JSON needs a surrogate pair.
fn escaped(code: Int) -> Text {
  if code <= 0xffff { return "\\u{code.hex(4)}" }
  offset = code - 0x1_0000
  "\\u{(0xd800 + offset / 0x400).hex(4)}\\u{(0xdc00 + offset % 0x400).hex(4)}"
}

// RFC 3339 in UTC, with a fraction only if there is one.
pub fn moment(shown: Moment) -> Text { time.format(shown).replace(".000Z", "Z") }

// Such as "web1 web certain silent last TIME", or "web1 web uncertain missing 4,7-9 conflict 1-2".
pub fn status(host: Name, view: View) -> Text {
  var text = "{host} {view.role else "-"} {if view.is_certain() { "certain" } else { "uncertain" }}"
  if view.role is none { text.add(" no-snapshot") }
  if not view.gaps.is_empty() {
    text.add(" missing {ranges(view.gaps.map(gap => (gap.first, gap.last)))}")
  }

  if not view.conflicts.is_empty() { text.add(" conflict {ranges(runs_of(view.conflicts))}") }
  if view.silent_last is some(date) { text.add(" silent last {moment(date)}") }

  text
}

// Such as "4,7-9".
fn ranges(runs: [(Int, Int)]) -> Text {
  runs.map(((first, last)) => if first == last { "{first}" } else { "{first}-{last}" }).join(",")
}

// The first and last of each run of consecutive numbers. They have to be in order, with no repeats.
fn runs_of(numbers: [Number]) -> List<(Int, Int)> {
  var runs = List<(Int, Int)>()
  for number in numbers {
    if edit runs.last() is some(run) and run.1 == number - 1 {
      run.1 = number
    } else {
      runs.push((number, number))
    }
  }

  runs
}

// A host's role and one of its values, such as `web "22"` or `web uncertain`.
pub fn state(phase: Phase, setting: Setting) -> Text {
  shown = if phase.is_certain { value(phase.rebuilt.settings.get(setting)) } else { "uncertain" }
  "{phase.rebuilt.role else "-"} {shown}"
}

pub fn lines(found: Findings) -> List<Text> {
  var all = List<Text>()
  for finding in found.shown {
    all.push(line(finding))
    if finding is :group(_, differences) {
      for each_one in differences { all.push("  {difference(each_one)}") }
    }
  }

  for (number, count) in found.hidden.counts.map((number, count) => (number, count)).sorted() {
    all.push("waiver {number} hides {count}")
  }

  all
}

fn line(finding: Finding) -> Text {
  match finding {
    :status(host, outline) => status(host, outline)
    :turnout(role, voters, uncertain, 0) => "role {role} voters {voters} uncertain {uncertain}"
    :turnout(role, voters, uncertain, silent) =>
      "role {role} voters {voters} uncertain {uncertain} silent {silent}"
    :abstains(host, outline) => "abstains {status(host, outline)}"
    :normal(setting, winner) => "normal {setting} {score(winner)}"
    :split(setting, tied, votes, voters) =>
      "split {setting} {tied.map(it => value(it)).sorted().join(" ")} votes {votes}/{voters}"
    :group(hosts, _) => "group {hosts.join(" ")}"
    :differs(_, found, began) => "{difference(found)} {beginning(began)}"
  }
}

// Such as `differs port "2222" votes 1/5 normal "22" votes 4/5`.
fn difference(found: Difference) -> Text {
  "differs {found.setting} {score(found.own)} normal {score(found.normal)}"
}

fn score(shown: Score) -> Text { "{value(shown.value)} votes {shown.votes}/{shown.voters}" }

// Such as "since 2027-01-06T10:00:00Z host-changed".
fn beginning(found: Onset) -> Text {
  cause: Text = match found.cause {
    :host_changed => "host-changed"
    :vote_changed => "vote-changed"
    :joined => "joined"
    :after_gap(since) => "after-gap-from {moment(since)}"
  }

  "since {moment(found.time)} {cause}"
}

// Such as `waiver 1 active ignore web net/* from TIME "per host" by "ann" TIME`.
pub fn listing(number: WaiverNumber, saved: Waiver, judged: WaiverTime) -> Text {
  var text = "waiver {number} {saved.state(judged).name} {command(saved)} {author(saved.made)}"
  if saved.withdrawn is some(act) { text.add(" withdrawn {author(act)}") }

  text
}

fn command(saved: Waiver) -> Text {
  terms = saved.terms
  var text = match terms.scope {
    :ignore(settings) => "ignore {terms.role} {pattern(settings)}"
    :accept(hosts, setting, accepted) =>
      "accept {terms.role} {pattern(hosts)} {setting} {value(accepted)}"
  }

  text.add(" from {moment(saved.start())}")
  if terms.until is some(until) { text.add(" until {moment(until)}") }

  "{text} {value(terms.reason)}"
}

fn pattern(names: Pattern) -> Text {
  match names {
    :exact(name) => name
    :prefix(start) => "{start}*"
  }
}

fn author(act: Act) -> Text { "by {value(act.administrator)} {moment(act.time)}" }

expect value(none) == "absent"
expect value("absent") == `"absent"`
expect value("é\u{1b}[2J\u{9b}\u{202e}") == `"é\u001b[2J\u009b\u202e"`

test "a value reads back as JSON, and is safe to print" (text: Text) {
  expect json.unquote(value(text)) == text
  expect not value(text).chars.any(c => c.is_unsafe_to_print())
}

test "every character that's escaped reads back" {
  for code in 0..0x11_0000 {
    if Char.of(u32(code)) is some(c) and c.is_unsafe_to_print() {
      expect value("{c}").is_ascii() and json.unquote(value("{c}")) == "{c}"
    }
  }
}
