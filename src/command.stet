// Reads an administrator's command to make or withdraw a waiver.
must not panic

import json
import time
import ./report { Name, Setting }
import ./waiver { Pattern, Reason, Scope, Terms, WaiverNumber }

// A withdrawal has no number if its digits are ones that no waiver could have.
pub type Command = waive(Terms) | withdraw(WaiverNumber?)

pub fn parse(line: [u8]) -> Command? {
  var reader = Reader { rest: line.trim() }
  command = try reader.command()
  if reader.rest.is_empty() { command } else { none }
}

// A line can't be split into words beforehand, since a JSON string may have spaces in it, and a
// setting's name may have quotes.
type Reader { rest: [u8] }

fn Reader.command(edit self) -> Command? {
  if @skip_word("withdraw") {
    digits = try @word()
    if not digits.bytes.all(c => c.is_digit()) { return none }
    return :withdraw(if digits.to_int() is some(number) { WaiverNumber.of(number) } else { none })
  }

  verb = try @word()
  role = try Name.of(try @word())
  scope = try @scope(verb)
  from: Moment? = if @skip_word("from") { try time.parse(try @word()) } else { none }
  until: Moment? = if @skip_word("until") { try time.parse(try @word()) } else { none }
  :waive(Terms { role, scope, from, until, reason: try Reason.of(try @json_string()) })
}

fn Reader.scope(edit self, verb: Str) -> Scope? {
  match verb {
    "ignore" => :ignore(try parse_pattern(try @word(), name => Setting.of(name) is not none))
    "accept" => {
      hosts = try parse_pattern(try @word(), name => Name.of(name) is not none)
      setting = try Setting.of(try @word())
      value: Text? = if @skip_word("absent") { none } else { try @json_string() }
      :accept(hosts, setting, value)
    }
    else => none
  }
}

fn parse_pattern(word: Str, is_name: fn(Str) -> Bool) -> Pattern? {
  if word.strip_suffix("*") is some(start) {
    return if start.is_empty() or is_name(start) { :prefix(start) } else { none }
  }

  if is_name(word) { :exact(word) } else { none }
}

fn Reader.word(edit self) -> Text? { @read((try @rest.words().first()).size) }

// Returns whether the next word was this one.
fn Reader.skip_word(edit self, word: Str) -> Bool {
  @rest.words().first() == word.bytes and @word() is not none
}

fn Reader.json_string(edit self) -> Text? {
  var end = 1
  while end < @rest.size and @rest[end] != '"' {
    end += if @rest[end] == '\\' { 2 } else { 1 }
  }

  json.unquote(try @read(end + 1))
}

// Reads this many bytes, which have to be followed by a space or the end of the line.
fn Reader.read(edit self, size: Int) -> Text? {
  text: Text = try (try @rest.slice(0, size)).utf8()
  after = try @rest.slice(size, @rest.size)
  if after.first() is some(next) and not next.is_space() { return none }
  @rest = after.trim_start()
  text
}
