// Compares the register's answers with a slow, plain model. The model knows what each host really
// had after each report, and which datagrams got through. It calls none of the code that it checks.
import random
import ./answers
import ./command
import ./helpers { act, minute, part_at }
import ./question
import ./register { Register }
import ./report { Kind, Name, Number, Part }

const hosts: List<Text> = ["a", "b", "c", "d", "e"]
const roles: List<Text> = ["web", "db"]
const setting_names: List<Text> = ["x", "y"]
const last_minute = 8

// One report, and the truth about its host just after it. Each value is as an answer writes it.
data Event {
  at: Int,
  role: Text,
  values: List<Text>,
  is_snapshot: Bool,
  is_changed: List<Bool>,
  is_saved: List<Bool> = [false, false],  // Every report has two parts, one for each setting.
}

fn Event.has_arrived(self) -> Bool { @is_saved.has(true) }

fn Event.is_whole(self) -> Bool { not @is_saved.has(false) }

fn Event.part(self, setting: Int) -> Part {
  name = setting_names[setting]
  edits: Text = if not @is_snapshot and not @is_changed[setting] {
    ""
  } else if @values[setting] != "absent" {
    "{name}={@values[setting].trim_chars("\"")}"
  } else if @is_snapshot {
    ""
  } else {
    name
  }

  kind: Kind = if @is_snapshot { :snapshot(Name(@role)) } else { :change }
  part_at(@at, kind, edits, setting + 1, 2)
}

// `highest` has the highest number that each host has sent in any datagram that got through.
// `silent_after` and the server's `clock` are in minutes.
data Fleet {
  logs: List<List<Event>>,
  highest: List<Int>,
  conflicts: List<Conflict> = [],
  waivers: List<Waiver> = [],
  silent_after: Int?,
  clock: Int = last_minute + 1,
}

// A datagram that was refused because its number was taken.
data Conflict { host: Int, number: Int, part: Part }

// An ignore has no `value`. The server's clock is later than every minute, so a waiver with no
// `from` starts after them all, and so does a withdrawal.
data Waiver {
  role: Text,
  hosts: Text,
  settings: Text,
  value: Text?,
  from: Int?,
  until: Int?,
  is_withdrawn: Bool = false,
}

// ## Making up a history

fn make_log(edit rng: random.Rng) -> List<Event> {
  var log = List<Event>()
  var at = rng.below(2)
  var role = "web"
  var values: List<Text> = ["absent", "absent"]
  while at <= last_minute {
    is_snapshot = log.is_empty() or rng.below(3) == 0
    if is_snapshot {
      role = if rng.below(8) == 0 { "db" } else { "web" }
    }

    is_changed = setting_names.map(_ => log.is_empty() or rng.below(4) == 0)
    for setting in 0..2 {
      if is_changed[setting] {
        values[setting] = [`"1"`, `"1"`, `"2"`, "absent"][rng.below(4)]
      }
    }

    log.push(Event { at, role, values, is_snapshot, is_changed })
    at += rng.below(3)
  }

  log
}

// One of the two parts of the report at `index` in a host's log.
data Delivery { host: Int, index: Int, setting: Int }

// Some reports and parts are lost, and some parts come twice.
fn Fleet.deliveries(self, edit rng: random.Rng) -> List<Delivery> {
  var deliveries = List<Delivery>()
  for host, log in @logs {
    for index in 0..log.size {
      if rng.below(12) == 0 { continue }
      for setting in 0..2 {
        if rng.below(25) == 0 { continue }
        for _ in 0..=rng.below(2) { deliveries.push(Delivery { host, index, setting }) }
      }
    }
  }

  deliveries
}

// Something to do to the register, with the reply that it should give.
pub type Step =
  | send(host: Name, number: Number, part: Part?, reply: Text)
  | command(line: Text, reply: List<Text>)
  | ask(question: Text, reply: List<Text>)

fn Fleet.deliver(edit self, delivery: Delivery) -> Step {
  Delivery { host, index, setting } = delivery
  @logs[host][index].is_saved[setting] = true
  @highest[host] = max(@highest[host], index + 1)
  reply = "saved {hosts[host]} {index + 1} {setting + 1}"
  :send(Name(hosts[host]), index + 1, @logs[host][index].part(setting), reply)
}

// Spoils any one of a host's reports, even one that will never arrive as it should.
fn Fleet.deliver_spoiled(edit self, edit rng: random.Rng, host: Int, may_conflict: Bool) -> Step {
  index = rng.below(@logs[host].size)
  @highest[host] = max(@highest[host], index + 1)
  (part, why) = spoiled(edit rng, @logs[host], index)
  if why == "conflict" and part is some(sent) {
    if not may_conflict { return @refusal(host, index + 1, none, "malformed") }
    @conflicts.push(Conflict { host, number: index + 1, part: sent })
  }

  @refusal(host, index + 1, part, why)
}

fn Fleet.refusal(self, host: Int, number: Int, part: Part?, why: Str) -> Step {
  reply = "refused {hosts[host]} {number} {why} highest {@highest[host]}"
  :send(Name(hosts[host]), number, part, reply)
}

fn spoiled(edit rng: random.Rng, log: [Event], index: Int) -> (Part?, Text) {
  event = log[index]
  setting = rng.below(2)
  dated_wrong = if event.has_arrived() { "conflict" } else { "out-of-order" }
  match rng.below(6) {
    0 if event.is_saved[setting] => {
      other = Event { ..event, values: [`"9"`, `"9"`], is_changed: [true, true] }
      (other.part(setting), "conflict")
    }
    1 if log[..index].last_where(it => it.has_arrived()) is some(earlier) =>
      (Event { ..event, at: earlier.at - 1 }.part(setting), dated_wrong)
    2 if log[index + 1..].first_where(it => it.has_arrived()) is some(later) =>
      (Event { ..event, at: later.at + 1 }.part(setting), dated_wrong)
    3 => (Event { ..event, at: 999_999 }.part(setting), "in-future")
    4 if event.has_arrived() => {
      other = Event { ..event, at: rng.below(last_minute + 1), is_snapshot: not event.is_snapshot }
      (other.part(setting), "conflict")
    }
    else => (none, "malformed")
  }
}

fn pick(edit rng: random.Rng, choices: [Str]) -> Text { choices[rng.below(choices.size)] }

fn Fleet.waive(edit self, edit rng: random.Rng) -> Step {
  role = pick(edit rng, ["web", "web", "web", "db"])
  from: Int? = if rng.below(6) == 0 { none } else { rng.below(last_minute) }
  until: Int? = if from is some(start) and rng.below(2) == 0 {
    start + 1 + rng.below(last_minute - start)
  } else {
    none
  }

  var made = Waiver { role, hosts: "*", settings: "", value: none, from, until }, line = ""
  if rng.below(4) == 0 {
    made.settings = pick(edit rng, ["x", "y", "x*", "xx*", "*"])
    line = "ignore {role} {made.settings}"
  } else {
    made.hosts = pick(edit rng, ["a", "b", "c", "c*", "dd*", "*", "*"])
    made.settings = pick(edit rng, ["x", "y"])
    value = pick(edit rng, [`"1"`, `"2"`, "absent"])
    made.value = value
    line = "accept {role} {made.hosts} {made.settings} {value}"
  }

  if from is some(start) { line.add(" from {clock_text(start)}") }
  if until is some(end) { line.add(" until {clock_text(end)}") }
  if @has_role(role) { @waivers.push(made) }
  :command("{line} \"why\"", answer_or("unknown-role", @has_role(role), ["waiver {@waivers.size}"]))
}

fn Fleet.withdraw(edit self, edit rng: random.Rng) -> Step {
  number = 1 + rng.below(@waivers.size + 1)
  is_known = number <= @waivers.size
  if is_known { @waivers[number - 1].is_withdrawn = true }
  :command("withdraw {number}", answer_or("unknown-waiver", is_known, ["withdrawn {number}"]))
}

// Makes up a fleet's history and how it arrives. Every question is asked partway, and at the end.
// Half of the fleets have no conflicts, which leaves them more voters.
fn make_history(seed: u32, silent_after: Int?) -> (Fleet, List<Step>) {
  var rng = random.new(seed), steps = List<Step>()
  var fleet = Fleet {
    logs: hosts.map(_ => make_log(edit rng)),
    highest: hosts.map(_ => 0),
    silent_after,
  }

  var deliveries = fleet.deliveries(edit rng)
  if seed % 2 == 1 { rng.shuffle(edit deliveries) }
  partway = rng.below(deliveries.size + 1)
  for done, delivery in deliveries {
    if rng.below(6) == 0 {
      steps.push(
        fleet.deliver_spoiled(edit rng, rng.below(hosts.size), may_conflict: seed % 4 >= 2)
      )
    }

    if rng.below(5) == 0 {
      steps.push(if rng.below(4) == 0 { fleet.withdraw(edit rng) } else { fleet.waive(edit rng) })
    }

    if done == partway { steps.append(fleet.questions()) }
    steps.push(fleet.deliver(delivery))
  }

  for again in fleet.conflicts {
    if rng.below(2) == 0 {
      steps.push(fleet.refusal(again.host, again.number, again.part, "conflict"))
    }
  }

  steps.append(fleet.questions())
  (fleet, steps)
}

pub fn make_steps(seed: u32, silent_after: Int? = none) -> List<Step> {
  make_history(seed, silent_after).1
}

// ## One host

// Nobody can tell that a host's last reports were lost, so the model leaves them out.
fn Fleet.known(self, host: Int) -> [Event] { @logs[host][..@highest[host]] }

// The reports that may have been made by a time, as far as the register can tell.
fn Fleet.possible(self, host: Int, at: Int) -> [Event] {
  log = @known(host)
  log[..log.find_where(event => event.has_arrived() and event.at > at) else log.size]
}

// Where the latest snapshot that arrived in full is in the host's log.
fn Fleet.base(self, host: Int, at: Int) -> Int? {
  @possible(host, at).find_last_where(event => event.is_snapshot and event.is_whole())
}

fn Fleet.role(self, host: Int, at: Int) -> Text? { @logs[host][try @base(host, at)].role }

// Whether a conflict has begun by a time, and no snapshot has ended it.
fn Fleet.holds(self, conflict: Conflict, at: Int) -> Bool {
  began = conflict.part.header.time
  began <= minute(at) and not @logs[conflict.host][conflict.number..].any(event => {
    event.is_snapshot and event.is_whole() and began <= minute(event.at) and event.at <= at
  })
}

fn Fleet.conflicting(self, host: Int, at: Int) -> List<Int> {
  @conflicts.filter(it => it.host == host and @holds(it, at)).map(it => it.number)
}

// The host's real state at a time, if it should be certain.
fn Fleet.truth(self, host: Int, at: Int) -> Event? {
  if not @conflicting(host, at).is_empty() { return none }
  events = @possible(host, at)
  start = try events.find_last_where(event => event.is_snapshot)
  if events[start..].any(event => not event.is_whole()) { return none }
  copy try @known(host).last_where(event => event.at <= at)
}

fn Fleet.is_unsure(self, host: Int, at: Int) -> Bool {
  @role(host, at) is not none and @truth(host, at) is none
}

// The real value if the host should be certain, and otherwise the last that a whole report gave.
fn Fleet.value(self, host: Int, setting: Int, at: Int) -> Text {
  if @truth(host, at) is some(event) { return event.values[setting] }
  latest = @possible(host, at)
    .last_where(event => event.is_whole() and (event.is_snapshot or event.is_changed[setting]))
  (latest else return "absent").values[setting]
}

// The minute of a silent host's latest report. A question with no `at` goes by the clock.
fn Fleet.silent_last(self, host: Int, at: Int) -> Int? {
  then = min(at, @clock)
  last = try @logs[host].filter(it => it.has_arrived() and it.at <= then).map(it => it.at).max()
  if then - last >= (try @silent_after) { last } else { none }
}

// The host's real state at a time, if it should vote.
fn Fleet.as_voter(self, host: Int, at: Int) -> Event? {
  if @silent_last(host, at) is none { @truth(host, at) } else { none }
}

fn Fleet.status(self, host: Int, at: Int) -> Text {
  last = @silent_last(host, at) else return @certainty(host, at)
  "{@certainty(host, at)} silent last {clock_text(last)}"
}

fn Fleet.certainty(self, host: Int, at: Int) -> Text {
  if @truth(host, at) is some(event) { return "{hosts[host]} {event.role} certain" }
  role = @role(host, at)
  line = "{hosts[host]} {role else "-"} uncertain{if role is none { " no-snapshot" } else { "" }}"

  events = @possible(host, at)
  var missing = List<Int>()
  for index in (@base(host, at) else 0)..events.size {
    if not events[index].is_whole() { missing.push(index + 1) }
  }

  line + listed("missing", missing) + listed("conflict", @conflicting(host, at))
}

fn listed(label: Str, numbers: [Int]) -> Text {
  var runs = List<Text>()
  for first in 1..=(numbers.max() else 0) {
    if not numbers.has(first) or numbers.has(first - 1) { continue }
    var last = first
    while numbers.has(last + 1) { last += 1 }
    runs.push(if last == first { "{first}" } else { "{first}-{last}" })
  }

  if runs.is_empty() { "" } else { " {label} {runs.join(",")}" }
}

// ## The vote

fn Fleet.ballots(self, role: Str, setting: Int, at: Int) -> List<Text> {
  List.filled_by(hosts.size, host => @as_voter(host, at)).filter_map(truth => {
    if truth is some(event) and event.role == role { event.values[setting] } else { none }
  })
}

// The values that no other has more votes than.
fn leaders(ballots: [Text]) -> List<Text> {
  all_values: List<Text> = [`"1"`, `"2"`, "absent"]
  all_values.filter(value => {
    votes = ballots.count(it => it == value)
    votes > 0 and ballots.all(other => ballots.count(it => it == other) <= votes)
  })
}

fn votes_for(value: Str, ballots: [Text]) -> Text {
  "votes {ballots.count(it => it == value)}/{ballots.size}"
}

// Returns the line that says how a host differs from the others in a role, if it does.
fn Fleet.difference(self, host: Int, role: Str, setting: Int, at: Int) -> Text? {
  event = try @as_voter(host, at)
  if event.role != role { return none }
  ballots = @ballots(role, setting, at)
  [normal] = leaders(ballots)[..] else return none
  own = event.values[setting]
  if own == normal { return none }
  "differs {setting_names[setting]} {own} {votes_for(own, ballots)} "
    + "normal {normal} {votes_for(normal, ballots)}"
}

// Whether a silent host, or the best guess at an uncertain one, would be an outlier by its peers'
// vote.
fn Fleet.seems_to_differ(self, host: Int, role: Str, setting: Int, at: Int) -> Bool {
  [normal] = leaders(@ballots(role, setting, at))[..] else return false
  @as_voter(host, at) is none and @role(host, at) == role and @value(host, setting, at) != normal
}

// Goes back a minute at a time, until the host didn't seem to differ.
fn Fleet.beginning(self, host: Int, role: Str, setting: Int, at: Int) -> Text {
  var first = at
  for earlier in reverse 0..at {
    if @difference(host, role, setting, earlier) is not none {
      first = earlier
    } else if not @seems_to_differ(host, role, setting, earlier) {
      break
    }
  }

  var gap_start = first
  while @is_unsure(host, gap_start - 1) { gap_start -= 1 }

  cause = match @truth(host, first - 1) {
    _ if gap_start < first => "after-gap-from {clock_text(gap_start)}"
    some(before) if before.role == role => {
      is_same = before.values[setting] == @value(host, setting, first)
      if is_same { "vote-changed" } else { "host-changed" }
    }
    else => "joined"
  }

  "since {clock_text(first)} {cause}"
}

fn clock_text(at: Int) -> Text {
  if at == -1 { "2026-12-31T23:59:00Z" } else { "2027-01-01T00:0{at}:00Z" }
}

// ## Waivers

// A question about the minute after the last has no `at`.
fn Waiver.is_in_force(self, at: Int) -> Bool {
  if at > last_minute { return @until is none and not @is_withdrawn }
  @from is some(start) and start <= at and (@until is not some(end) or at < end)
}

fn is_match(pattern: Str, name: Str) -> Bool {
  if pattern.strip_suffix("*") is some(start) { name.starts_with(start) } else { name == pattern }
}

// The number of the first waiver that covers a host's difference, or with no host, a normal value
// or a split.
fn Fleet.waiver_for(self, role: Str, host: Int?, setting: Int, at: Int) -> Int? {
  index = try @waivers.find_where(it => {
    it.role == role
      and it.is_in_force(at)
      and is_match(it.settings, setting_names[setting])
      and (it.value is none
        or (host is some(own)
          and is_match(it.hosts, hosts[own])
          and it.value == @value(own, setting, at)))
  })

  index + 1
}

// `hidden` has a waiver's number for each thing that it hid.
fn Fleet.counts(self, hidden: [Int]) -> List<Text> {
  var lines = List<Text>()
  for number in 1..=@waivers.size {
    count = hidden.count(it => it == number)
    if count > 0 { lines.push("waiver {number} hides {count}") }
  }

  lines
}

// ## The answers

fn Fleet.heard_from(self) -> List<Int> {
  List.filled_by(hosts.size, host => host).filter(host => @highest[host] > 0)
}

fn Fleet.abstainers(self, role: Str, at: Int) -> List<Int> {
  @heard_from().filter(host => @role(host, at) == role and @as_voter(host, at) is none)
}

fn Fleet.turnout(self, role: Str, at: Int) -> Text {
  uncertain = @abstainers(role, at).count(host => @is_unsure(host, at))
  silent = @abstainers(role, at).count(host => not @is_unsure(host, at))
  line = "role {role} voters {@ballots(role, 0, at).size} uncertain {uncertain}"
  if silent == 0 { line } else { "{line} silent {silent}" }
}

fn Fleet.settings(self, host: Int, at: Int) -> List<Text> {
  var lines: List<Text> = [@status(host, at)]
  for setting, name in setting_names {
    value = @value(host, setting, at)
    if value != "absent" { lines.push("set {name} {value}") }
  }

  lines
}

fn Fleet.history(self, host: Int, setting: Int, at: Int) -> List<Text> {
  var lines = List<Text>(), previous = ""
  for then in -1..=at {
    has_report = @known(host).any(event => event.has_arrived() and event.at <= then)
    if not has_report and @conflicting(host, then).is_empty() { continue }
    shown: Text = if @truth(host, then) is some(event) {
      event.values[setting]
    } else {
      "uncertain"
    }

    state = "{@role(host, then) else "-"} {shown}"
    if state != previous { lines.push("{clock_text(then)} {state}") }
    previous = state
  }

  lines
}

fn Fleet.unusual(self, host: Int, at: Int) -> List<Text> {
  role = (@as_voter(host, at) else return [@status(host, at)]).role
  var lines: List<Text> = [@status(host, at), @turnout(role, at)], hidden = List<Int>()
  for setting in 0..2 {
    line = @difference(host, role, setting, at) else continue
    match @waiver_for(role, host, setting, at) {
      some(number) => hidden.push(number)
      none => lines.push("{line} {@beginning(host, role, setting, at)}")
    }
  }

  lines + @counts(hidden)
}

// The lines that begin with one of `words`.
fn Fleet.verdicts(self, role: Str, at: Int, words: [Str], edit hidden: List<Int>) -> List<Text> {
  var lines = List<Text>()
  for setting, name in setting_names {
    ballots = @ballots(role, setting, at)
    best = leaders(ballots)
    word = if best.size == 1 { "normal" } else { "split" }
    if best.is_empty() or best == ["absent"] or not words.has(word) { continue }
    match @waiver_for(role, none, setting, at) {
      some(number) => hidden.push(number)
      none => lines.push("{word} {name} {best.join(" ")} {votes_for(best[0], ballots)}")
    }
  }

  lines
}

fn Fleet.normal(self, role: Str, at: Int) -> List<Text> {
  var hidden = List<Int>()
  lines = @verdicts(role, at, ["normal", "split"], edit hidden)
  [@turnout(role, at)] + lines + @counts(hidden)
}

fn Fleet.drift(self, role: Str, at: Int) -> List<Text> {
  var lines: List<Text> = [@turnout(role, at)], hidden = List<Int>()
  lines.append(@abstainers(role, at).map(host => "abstains {@status(host, at)}"))
  lines.append(@verdicts(role, at, ["split"], edit hidden))

  var groups = Map<List<Text>, List<Text>>()
  for host, name in hosts {
    var differences = List<Text>()
    for setting in 0..2 {
      line = @difference(host, role, setting, at) else continue
      match @waiver_for(role, host, setting, at) {
        some(number) => hidden.push(number)
        none => differences.push(line)
      }
    }

    if not differences.is_empty() { groups.get_or_insert(differences, []).push(name) }
  }

  for size in reverse 1..=hosts.size {
    for differences, names in groups {
      if names.size != size { continue }
      lines.push("group {names.join(" ")}")
      lines.append(differences.map(line => "  {line}"))
    }
  }

  lines + @counts(hidden)
}

fn Fleet.has_role(self, role: Str) -> Bool {
  @logs.any(log => log.any(it => it.is_snapshot and it.role == role and it.has_arrived()))
}

fn answer_or(problem: Str, is_known: Bool, lines: [Text]) -> List<Text> {
  if is_known { ["ok {lines.size}"] + lines } else { ["error {problem}"] }
}

// Every question about every minute, and then with no time.
fn Fleet.questions(self) -> List<Step> {
  var steps = List<Step>()
  unwaived = Fleet { ..self, waivers: [] }
  for at in 0..=last_minute + 1 {
    when = if at <= last_minute { " at {clock_text(at)}" } else { "" }
    statuses = @heard_from().map(host => @status(host, at))
    steps.push(:ask("hosts{when}", ["ok {statuses.size}"] + statuses))
    for host, name in hosts {
      for (topic, lines) in [
        ("settings {name}", @settings(host, at)),
        ("history {name} x", @history(host, 0, at)),
        ("history {name} y", @history(host, 1, at)),
        ("unusual {name}", @unusual(host, at)),
        ("unusual {name} all", unwaived.unusual(host, at)),
      ] {
        steps.push(:ask("{topic}{when}", answer_or("unknown-host", @highest[host] > 0, lines)))
      }
    }

    for role in roles {
      for (topic, lines) in [
        ("normal {role}", @normal(role, at)),
        ("normal {role} all", unwaived.normal(role, at)),
        ("drift {role}", @drift(role, at)),
        ("drift {role} all", unwaived.drift(role, at)),
      ] {
        steps.push(:ask("{topic}{when}", answer_or("unknown-role", @has_role(role), lines)))
      }
    }
  }

  steps
}

// ## The comparison

fn ask(
  register: Register,
  line: Str,
  silent_after: Int? = none,
  clock: Int = last_minute + 1,
) -> List<Text> {
  asked = question.parse(line) else panic("it's a question")
  lines = answers.answer(register, asked, minute(clock), silent_after.map(n => 1m * n)) catch why {
    return ["error {why.word}"]
  }

  ["ok {lines.size}"] + lines
}

fn carry_out(edit register: Register, line: Str) -> List<Text> {
  done = act("ann", last_minute + 1)
  reply: Text = match command.parse(line) {
    some(:waive(terms)) => "waiver {register.add_waiver(terms, done)}"
    some(:withdraw(some(number))) => {
      register.withdraw_waiver(number, done)
      "withdrawn {number}"
    }
    else => panic("it's a command")
  } catch why {
    return ["error {why.word}"]
  }

  ["ok 1", reply]
}

fn compare_with_model(seed: u32, silent_after: Int?) {
  var register = Register.new()
  for step in make_steps(seed, silent_after) {
    match step {
      :command(line, reply) => expect carry_out(edit register, line) == reply
      :ask(line, reply) => expect (line, ask(register, line, silent_after)) == (line, reply)
      :send(host, number, part, reply) => {
        expect reply == match register.receive(host, number, part, minute(last_minute)) {
          :saved(position) => "saved {host} {number} {position}"
          :refused(why, highest) => "refused {host} {number} {why.word} highest {highest}"
          :too_many_hosts => "too many hosts"
        }
      }
    }
  }
}

test "answers match the model, whatever is lost, repeated, reordered or refused" (seed: u32) {
  compare_with_model(seed, none)
}

// A host reports at least every two minutes, so the longer limits are reached only by losses.
fn limit_for(seed: u32) -> Int { [1, 2, 2, 2, 3][seed % 5] }

test "answers match the model while hosts fall silent and come back" (seed: u32) {
  compare_with_model(seed, limit_for(seed))
}

fn with_reports_of(steps: [Step]) -> Register {
  var register = Register.new()
  for step in steps {
    if step is :send(host, number, part, _) {
      _ = register.receive(host, number, part, minute(last_minute))
    }
  }

  register
}

test "with no time given, answers match the model however far behind the clock is" (seed: u32) {
  (made, steps) = make_history(seed, limit_for(seed))
  register = with_reports_of(steps)
  for clock in -1..=last_minute {
    fleet = Fleet { ..made, waivers: [], clock }
    for host in fleet.heard_from() {
      lines = ask(register, "unusual {hosts[host]}", fleet.silent_after, clock)
      expect (clock, lines[1..]) == (clock, fleet.unusual(host, last_minute + 1)[..])
    }
  }
}

// ## Hosts that reuse numbers

// This knows nothing of the rule for conflicts, but only what the host really had.
test "however a host reuses numbers, it's never certain of settings that it didn't have" (
  seed: u32,
) {
  var rng = random.new(seed), register = Register.new(), number = 0
  log = make_log(edit rng).first_items(last_minute + 1).map(event => event)
  for at, event in log {
    number = if at > 0 and rng.below(3) == 0 { 1 + rng.below(number) } else { number + 1 }
    for setting in 0..2 {
      _ = register.receive("a", number, Event { ..event, at }.part(setting), minute(last_minute))
    }
  }

  for at, event in log {
    lines = ask(register, "settings a at {clock_text(at)}")
    if lines[1].contains(" uncertain") { continue }
    expect lines[1] == "a {event.role} certain"
    expect setting_names.map(name => value_in(lines, "set {name}")) == event.values
  }
}

// ## Rule 5, from the register's own answers

// The value in the line that begins with `start`, which is left out if it's absent.
fn value_in(lines: [Text], start: Str) -> Text {
  line = lines.first_where(it => it.starts_with("{start} ")) else return "absent"
  line.words().get(2) else panic("the line has a value")
}

// Whether `settings` and `normal` show the host in the role, and outvoted on the setting.
fn is_shown_to_differ(
  register: Register,
  host: Str,
  role: Str,
  setting: Str,
  at: Int,
  silent_after: Int?,
) -> Bool {
  own = ask(register, "settings {host} at {clock_text(at)}", silent_after)
  normal = ask(register, "normal {role} at {clock_text(at)}", silent_after)
  own[1].starts_with("{host} {role} ")
    and not normal[1].contains(" voters 0 ")
    and not normal.any(line => line.starts_with("split {setting} "))
    and value_in(own, "set {setting}") != value_in(normal, "normal {setting}")
}

test "no answer about the time since a difference began says that there was none" (seed: u32) {
  register = with_reports_of(make_steps(seed))
  for silent_after in [none, some(limit_for(seed))] { check_beginnings(register, silent_after) }
}

fn check_beginnings(register: Register, silent_after: Int?) {
  for host in register.host_names() {
    for at in 0..=last_minute {
      lines = ask(register, "unusual {host} at {clock_text(at)}", silent_after)
      role = lines[1].words().get(1) else panic("a status has a role")
      for line in lines {
        ["differs", setting, ..] = line.words().list()[..] else continue
        for then in reverse 0..=at {
          expect is_shown_to_differ(register, host, role, setting, then, silent_after)
          if line.contains(" since {clock_text(then)} ") { break }
        }
      }
    }
  }
}
