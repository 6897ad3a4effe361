// Finds the lowest waiver that covers something. A large role has millions of things to look up, so
// the waivers are indexed, and a lookup doesn't take longer for each one.
import ./register { Register }
import ./report { Name, Setting }
import ./waived { Waived }
import ./waiver { Pattern, Scope, WaiverNumber, When }

// Indexes the settings that are ignored, and for each setting and value, the hosts that may have
// it.
// `waived` says which waivers those are.
pub type Cover {
  pub readonly waived: ProofOnly<Waived>,
  ignored: Patterns = Patterns {},
  accepted: Map<Setting, Map<Text?, Patterns>> = Map(),
}

// Has the waivers that are in force in the role, or none if `when` is none.
pub fn Cover.new(register: Register, role: Name, when: When?) -> Cover {
  var cover = Cover { waived: proof_only(Waived { register, role, when }) }
  for (number, saved) in register.waivers_for(role) {
    if saved.state(when else break) is :active { cover.add(number, saved.terms.scope) }
  }

  cover
}

fn Cover.add(edit self, number: WaiverNumber, scope: Scope) {
  match scope {
    :ignore(settings) => @ignored.add(number, settings)
    :accept(hosts, setting, value) => {
      edit by_value = @accepted.get_or_insert(setting, Map())
      by_value.get_or_insert(value, Patterns {}).add(number, hosts)
    }
  }
}

// A verdict is a setting's normal value or its split.
pub fn Cover.of_verdict(self, setting: Setting) -> WaiverNumber? { @ignored.lowest_for(setting) }

pub fn Cover.of_difference(self, host: Name, setting: Setting, value: Text?) -> WaiverNumber? {
  ignoring = @ignored.lowest_for(setting)
  hosts = @accepted.get(setting)?.get(value) else return ignoring
  lower(ignoring, hosts.lowest_for(host))
}

// The lowest waiver that has each pattern.
data Patterns {
  names: Map<Text, WaiverNumber> = Map(),
  prefixes: Map<List<u8>, WaiverNumber> = Map(),
  prefix_sizes: Set<Size> = Set(),
}

fn Patterns.add(edit self, number: WaiverNumber, pattern: Pattern) {
  match pattern {
    :exact(name) => @names.put(name, min(number, @names.get(name) else number))
    :prefix(start) => {
      @prefixes.put(copy start.bytes, min(number, @prefixes.get(start.bytes) else number))
      @prefix_sizes.add(start.size)
    }
  }
}

fn Patterns.lowest_for(self, name: Str) -> WaiverNumber? {
  var lowest: WaiverNumber? = @names.get(name)
  for size in @prefix_sizes {
    if size <= name.size { lowest = lower(lowest, @prefixes.get(name.bytes[..size])) }
  }

  lowest
}

fn lower(a: WaiverNumber?, b: WaiverNumber?) -> WaiverNumber? {
  min(a else return b, b else return a)
}
