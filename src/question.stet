// Reads an administrator's question.
must not panic

import time
import ./as_of { AsOf }
import ./report { Name, Setting }
import ./silence { Silence }
import ./waiver { Hiding, WaiverTime }

// Later than any report, even one from a host whose clock is fast.
const end_of_time = Moment.from_seconds(253_402_300_800)

pub type Topic =
  | hosts
  | settings(host: Name)
  | history(host: Name, setting: Setting)
  | normal(role: Name)
  | drift(role: Name)
  | unusual(host: Name)
  | waivers(role: Name)

// `shows_all` says to answer as if there were no waivers.
pub data Question { topic: Topic, shows_all: Bool = false, at: Moment? = none }

// With no `at`, a question covers every report, but judges silence by the server's clock.
pub fn Question.as_of(self, now: Moment, silent_after: Duration?) -> AsOf {
  AsOf {
    reports_through: @at else end_of_time,
    silence: silent_after.map(limit => Silence { limit, judged_at: @at else now }),
  }
}

pub fn Question.waiver_time(self, now: Moment) -> WaiverTime {
  if @at is some(then) { :at(then) } else { :now(now) }
}

pub fn Question.hiding(self, now: Moment) -> Hiding {
  if @shows_all { :nothing } else { :waived_at(@waiver_time(now)) }
}

pub fn parse(line: [u8]) -> Question? {
  words = (try line.utf8()).words().list()
  if words[..] is [.., "at", written] and time.parse(written) is some(moment) {
    return Question { ..try parse_undated(words[..words.size - 2]), at: moment }
  }

  parse_undated(words)
}

fn parse_undated(words: [Str]) -> Question? {
  shows_all = words is ["normal" | "drift" | "unusual", _, "all"]
  Question { topic: try parse_topic(if shows_all { words[..2] } else { words }), shows_all }
}

fn parse_topic(words: [Str]) -> Topic? {
  match words {
    ["hosts"] => :hosts
    ["settings", host] => :settings(try Name.of(host))
    ["history", host, setting] => :history(try Name.of(host), try Setting.of(setting))
    ["normal", role] => :normal(try Name.of(role))
    ["drift", role] => :drift(try Name.of(role))
    ["unusual", host] => :unusual(try Name.of(host))
    ["waivers", role] => :waivers(try Name.of(role))
    else => none
  }
}

expect parse("settings at") == Question { topic: :settings("at") }
expect parse("hosts at 1970-01-01T00:00:00Z") == Question { topic: :hosts, at: Moment.epoch() }
expect parse(each("", "hosts at", "hosts at noon", "settings", "settings Web1")) is none

expect parse("drift all") == Question { topic: :drift("all") }
expect parse("history all all") == Question { topic: :history("all", "all") }
expect parse("drift at all") == Question { topic: :drift("at"), shows_all: true }
expect parse(each("hosts all", "settings a all", "waivers a all", "drift a all all")) is none
expect parse("drift a at 1970-01-01T00:00:00Z all") is none
