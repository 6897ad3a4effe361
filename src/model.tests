// Compares the register's answers with a slow, plain model. The model knows what each host really
// had after each report, and which reports got through. It calls none of the code that it checks.
import random
import ./answers
import ./helpers { minute, part_at }
import ./question
import ./register { Register }
import ./report { Kind, Name, Number, Part }

const hosts: List<Text> = ["a", "b", "c", "d", "e"]
const setting_names: List<Text> = ["x", "y"]
const last_minute = 8

// One report, and the truth about its host just after it. Each value is as an answer writes it.
data Event {
  at: Int,
  role: Text,
  values: List<Text>,
  is_snapshot: Bool,
  parts_arrived: Int,  // Every report has two parts, one for each setting.
}

data Fleet { logs: List<List<Event>> }
data Delivery { host: Name, number: Number, part: Part }

// Makes up a fleet's history, and adds the datagrams that get through to `deliveries`.
fn make_fleet(edit rng: random.Rng, edit deliveries: List<Delivery>) -> Fleet {
  var logs = List<List<Event>>()
  for host in hosts {
    var log = List<Event>()
    var at = rng.below(2)
    var role = "web"
    var values: List<Text> = ["absent", "absent"]
    while at <= last_minute {
      is_snapshot = log.is_empty() or rng.below(3) == 0
      if is_snapshot {
        role = if rng.below(8) == 0 { "db" } else { "web" }
      }

      kind: Kind = if is_snapshot { :snapshot(Name(role)) } else { :change }
      is_lost = rng.below(12) == 0
      var parts_arrived = 0
      for index, name in setting_names {
        is_changed = log.is_empty() or rng.below(4) == 0
        if is_changed {
          values[index] = [`"1"`, `"1"`, `"2"`, "absent"][rng.below(4)]
        }

        set = if values[index] == "absent" { "" } else { "{name}={values[index].trim_chars("\"")}" }
        edits = if is_snapshot {
          set
        } else if not is_changed {
          ""
        } else if set == "" {
          name
        } else {
          set
        }

        if is_lost or rng.below(25) == 0 { continue }
        parts_arrived += 1
        part = part_at(at, kind, edits, index + 1, 2)
        for _ in 0..=rng.below(2) {
          deliveries.push(Delivery { host: Name(host), number: log.size + 1, part })
        }
      }

      log.push(Event { at, role, values, is_snapshot, parts_arrived })
      at += rng.below(3)
    }

    // Nobody can tell that a host's last reports were lost, so the model leaves them out.
    while log.last()?.parts_arrived == 0 { _ = log.pop() }
    logs.push(log)
  }

  Fleet { logs }
}

// The reports that may have been made by a time, as far as the register can tell.
fn Fleet.possible(self, host: Int, at: Int) -> [Event] {
  log = @logs[host]
  log[..log.find_where(event => event.parts_arrived > 0 and event.at > at) else log.size]
}

// The role in the latest snapshot that arrived in full.
fn Fleet.role(self, host: Int, at: Int) -> Text? {
  @possible(host, at).last_where(event => event.is_snapshot and event.parts_arrived == 2)?.role
}

// The host's real state at a time, if it should be certain.
fn Fleet.truth(self, host: Int, at: Int) -> Event? {
  events = @possible(host, at)
  start = try events.find_last_where(event => event.is_snapshot)
  if events[start..].any(event => event.parts_arrived < 2) { return none }
  copy try @logs[host].last_where(event => event.at <= at)
}

fn Fleet.ballots(self, setting: Int, at: Int) -> List<Text> {
  List.filled_by(hosts.size, host => @truth(host, at)).filter_map(truth => {
    if truth is some(event) and event.role == "web" { event.values[setting] } else { none }
  })
}

fn winner(ballots: [Text]) -> Text? {
  votes = ballots.map(value => ballots.count(it => it == value))
  for index, value in ballots {
    if List
        .filled_by(ballots.size, i => i)
        .all(i => ballots[i] == value or votes[i] < votes[index]) {
      return value
    }
  }

  none
}

// Returns the line that says how a web host differs, if it does.
fn Fleet.difference(self, host: Int, setting: Int, at: Int) -> Text? {
  event = try @truth(host, at)
  ballots = @ballots(setting, at)
  normal = try winner(ballots)
  own = event.values[setting]
  if event.role != "web" or own == normal { return none }
  [own_votes, normal_votes] =
    [own, normal].map(value => ballots.count(it => it == value))[..] else panic("there are two")
  "differs {setting_names[setting]} {own} votes {own_votes}/{ballots.size} "
    + "normal {normal} votes {normal_votes}/{ballots.size}"
}

fn Fleet.is_unsure(self, host: Int, at: Int) -> Bool {
  @role(host, at) is not none and @truth(host, at) is none
}

// Goes back a minute at a time, until the host was seen not to differ.
fn Fleet.beginning(self, host: Int, setting: Int, at: Int) -> Text {
  var first = at
  for earlier in reverse 0..at {
    if @difference(host, setting, earlier) is not none {
      first = earlier
    } else if not @is_unsure(host, earlier) {
      break
    }
  }

  var gap_start = first
  while @is_unsure(host, gap_start - 1) { gap_start -= 1 }

  cause = match @truth(host, first - 1) {
    _ if gap_start < first => "after-gap-from {clock_text(gap_start)}"
    some(before) if before.role == "web" => {
      is_same =
        before.values[setting] == (@truth(host, first) else panic("it differs")).values[setting]
      if is_same { "vote-changed" } else { "host-changed" }
    }
    else => "joined"
  }

  "since {clock_text(first)} {cause}"
}

fn clock_text(at: Int) -> Text { "2027-01-01T00:0{at}:00Z" }

fn ask(register: Register, line: Str, at: Int) -> List<Text> {
  asked = question.parse("{line} at {clock_text(at)}") else panic("it's a question")
  answers.answer(register, asked) catch _ { [] }
}

fn check_host(fleet: Fleet, register: Register, host: Int, at: Int) {
  name = hosts[host]
  settings = ask(register, "settings {name}", at)
  unusual = ask(register, "unusual {name}", at)
  event = fleet.truth(host, at) else {
    if fleet.logs[host].is_empty() { return }
    expect settings[0].starts_with("{name} {fleet.role(host, at) else "-"} uncertain")
    expect unusual == settings[..1]
    return
  }

  var expected: List<Text> = ["{name} {event.role} certain"], differences = List<Text>()
  for setting, value in event.values {
    if value != "absent" { expected.push("set {setting_names[setting]} {value}") }
    if fleet.difference(host, setting, at) is some(line) {
      differences.push("{line} {fleet.beginning(host, setting, at)}")
    }
  }

  expect settings == expected
  if event.role == "web" { expect unusual[2..] == differences }
}

fn check_role(fleet: Fleet, register: Register, at: Int) {
  lines = ask(register, "drift web", at)
  for setting, name in setting_names {
    ballots = fleet.ballots(setting, at)
    is_split = not ballots.is_empty() and winner(ballots) is none
    expect lines.any(line => line.starts_with("split {name} ")) == is_split
  }

  var groups = Map<Text, Text>()
  for host, name in hosts {
    abstains = fleet.role(host, at) == "web" and fleet.is_unsure(host, at)
    expect lines.any(line => line.starts_with("abstains {name} ")) == abstains
    differences = [0, 1].filter_map(setting => fleet.difference(host, setting, at))
    if not differences.is_empty() {
      groups.get_or_insert(differences.join("\n  "), "").add(" {name}")
    }
  }

  listed = lines.join("\n").split_text("\ngroup").list()[1..].map(group => "{group}")
  expect listed.sorted() == groups.map((differences, names) => "{names}\n  {differences}").sorted()
}

test "answers match the model, whichever datagrams are lost, repeated or reordered" (seed: u32) {
  var rng = random.new(seed), deliveries = List<Delivery>(), register = Register.new()
  fleet = make_fleet(edit rng, edit deliveries)
  if seed % 2 == 1 { rng.shuffle(edit deliveries) }
  for Delivery { host, number, part } in deliveries {
    expect register.receive(host, number, part, minute(last_minute)) == :saved(part.position)
  }

  for at in 0..=last_minute {
    check_role(fleet, register, at)
    for host in 0..hosts.size { check_host(fleet, register, host, at) }
  }
}
