// Finds the lowest waiver that covers something. A large role has millions of things to look up, so
// the waivers are indexed, and a lookup doesn't take longer for each one.
import ./register { Register }
import ./report { Name, Setting }
import ./waived { is_in_scope, is_match, Waived }
import ./waiver { Hiding, Pattern, Scope, WaiverNumber }

pub type Cover { pub readonly waived: ProofOnly<Waived>, scopes: Scopes }
  claim @scopes.are_of(@waived)

// Has the waivers that are in force in the role, or none if nothing is to be hidden.
pub fn Cover.new(register: Register, role: Name, hiding: Hiding) -> Cover {
  spec waived = Waived { register, role, hiding }
  claim identical(result.waived, waived)

  var scopes = Scopes {}
  listed = register.waivers_for(role)
  for at, (number, saved) in listed {
    invariant scopes.has_only(waived)
    invariant every (done, _) in listed[..at] { scopes.has(done, waived) }

    if hiding is :waived_at(judged) and saved.state(judged) is :active {
      scopes.add(number, saved.terms.scope)
    }
  }

  Cover { waived: proof_only(waived), scopes }
}

// A verdict is a setting's normal value or its split.
pub fn Cover.of_verdict(self, setting: Setting) -> WaiverNumber? {
  claim @waived.is_lowest(result, :verdict(setting))

  prove every names: Pattern {
    @scopes.number_of(:ignore(names)) == @scopes.ignored.number_of(names)
  }

  @scopes.ignored.lowest_for(setting)
}

pub fn Cover.of_difference(self, host: Name, setting: Setting, value: Text?) -> WaiverNumber? {
  claim @waived.is_lowest(result, :difference(host, setting, value))

  prove every names: Pattern {
    @scopes.number_of(:ignore(names)) == @scopes.ignored.number_of(names)
  }

  ignoring = @scopes.ignored.lowest_for(setting)
  hosts = @scopes.accepted.get(setting)?.get(value) else return ignoring
  prove every names: Pattern {
    @scopes.number_of(:accept(names, setting, value)) == hosts.number_of(names)
  }

  lower(ignoring, hosts.lowest_for(host))
}

// ## The index

// The settings that are ignored, and for each setting and value, the hosts that may have it.
data Scopes {
  ignored: Patterns = Patterns {},
  accepted: Map<Setting, Map<Text?, Patterns>> = Map(),
}

fn Scopes.add(edit self, number: WaiverNumber, scope: Scope) {
  claim @number_of(scope) == lower((old self).number_of(scope), number)
  claim every other: Scope {
    other == scope or @number_of(other) == (old self).number_of(other)
  }

  match scope {
    :ignore(settings) => @ignored.add(number, settings)
    :accept(hosts, setting, value) => {
      edit by_value = @accepted.get_or_insert(setting, Map())
      by_value.get_or_insert(value, Patterns {}).add(number, hosts)
    }
  }
}

// The lowest waiver that has each pattern.
type Patterns {
  names: Map<Text, WaiverNumber> = Map(),
  prefixes: Map<Text, WaiverNumber> = Map(),
  prefix_sizes: Set<Size> = Set(),
}
  claim every start, _ in @prefixes { @prefix_sizes.has(start.size) }

fn Patterns.add(edit self, number: WaiverNumber, pattern: Pattern) {
  claim @number_of(pattern) == lower((old self).number_of(pattern), number)
  claim every other: Pattern {
    other == pattern or @number_of(other) == (old self).number_of(other)
  }

  match pattern {
    :exact(name) => @names.put(name, min(number, @names.get(name) else number))
    :prefix(start) => {
      @prefixes.put(start, min(number, @prefixes.get(start) else number))
      @prefix_sizes.add(start.size)
    }
  }
}

// Names are ASCII, so one can be cut anywhere.
fn Patterns.lowest_for(self, name: Str) -> WaiverNumber? {
  claim result is none
    or any pattern: Pattern { is_match(name, pattern) and @number_of(pattern) == result }

  claim every pattern: Pattern {
    if is_match(name, pattern) and @number_of(pattern) is some(number) {
      result is some(found) and found <= number
    }
  }

  var lowest: WaiverNumber? = @names.get(name)
  prove @number_of(:exact(name)) == lowest
  for size in @prefix_sizes {
    // It's the lowest of the matches so far. The prover can find the first half of that by itself.
    invariant lowest is none
      or any pattern: Pattern { is_match(name, pattern) and @number_of(pattern) == lowest }

    invariant every pattern: Pattern {
      if is_match(name, pattern) and @number_of(pattern) is some(number) {
        (pattern is :prefix(start) and _rest.has(start.size))
          or (lowest is some(found) and found <= number)
      }
    }

    if size > name.size { continue }
    lowest = lower(lowest, @prefixes.get(name[..size]))
    prove is_match(name, :prefix(name[..size]))
  }

  lowest
}

fn lower(a: WaiverNumber?, b: WaiverNumber?) -> WaiverNumber? {
  min(a else return b, b else return a)
}

// ## What the claims mean

spec fn Patterns.number_of(self, pattern: Pattern) -> WaiverNumber? {
  match pattern {
    :exact(name) => @names.get(name)
    :prefix(start) => @prefixes.get(start)
  }
}

spec fn Scopes.number_of(self, scope: Scope) -> WaiverNumber? {
  match scope {
    :ignore(settings) => @ignored.number_of(settings)
    :accept(hosts, setting, value) => (try @accepted.get(setting)?.get(value)).number_of(hosts)
  }
}

spec fn Scopes.are_of(self, waived: Waived) -> Bool {
  @has_only(waived) and every number: WaiverNumber { @has(number, waived) }
}

spec fn Scopes.has_only(self, waived: Waived) -> Bool {
  every scope: Scope {
    if @number_of(scope) is some(number) { waived.scope(number) == scope }
  }
}

// If this waiver is used, it's in the index, or a lower one with the same scope is.
spec fn Scopes.has(self, number: WaiverNumber, waived: Waived) -> Bool {
  if waived.scope(number) is some(scope) { @number_of(scope) is some(found) and found <= number }
}
