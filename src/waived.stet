// What waivers should hide, for claims. It's defined from the saved waivers, with no index.
import ./register { Register }
import ./report { Name, Setting }
import ./waiver { Hiding, Pattern, Scope, Waiver, WaiverNumber, WaiverTime }

// One thing that can be hidden. A verdict is a setting's normal value or its split.
pub spec type Item =
  | verdict(setting: Setting)
  | difference(host: Name, setting: Setting, value: Text?)

pub spec fn Item.host(self) -> Name? {
  if self is :difference(host, _, _) { host } else { none }
}

// The waivers that a question about a role uses.
pub spec data Waived { register: Register, role: Name, hiding: Hiding }

// What this waiver covers, if the question uses it.
pub spec fn Waived.scope(self, number: WaiverNumber) -> Scope? {
  saved = try @register.saved_waiver(number)
  :waived_at(judged) = @hiding else return none
  if saved.terms.role == @role and is_in_force(saved, judged) { saved.terms.scope } else { none }
}

pub spec fn Waived.covers(self, number: WaiverNumber, item: Item) -> Bool {
  @scope(number) is some(scope) and is_in_scope(item, scope)
}

pub spec fn Waived.hides(self, item: Item) -> Bool {
  any number: WaiverNumber { @covers(number, item) }
}

// This is the lowest waiver that covers the item, or it's none and no waiver does.
pub spec fn Waived.is_lowest(self, lowest: WaiverNumber?, item: Item) -> Bool {
  number = lowest else return not @hides(item)
  @covers(number, item)
    and every other: WaiverNumber { other >= number or not @covers(other, item) }
}

spec fn is_in_force(saved: Waiver, judged: WaiverTime) -> Bool {
  :at(time) | :now(time) = judged
  (saved.terms.from else saved.made.time) <= time
    and (saved.terms.until is not some(until) or time < until)
    and (saved.withdrawn is not some(act) or (judged is :at(_) and time < act.time))
}

pub spec fn is_in_scope(item: Item, scope: Scope) -> Bool {
  match (scope, item) {
    (:ignore(settings), :verdict(setting) | :difference(_, setting, _)) =>
      is_match(setting, settings)
    (:accept(_, _, _), :verdict(_)) => false
    (:accept(hosts, accepted_setting, accepted_value), :difference(host, setting, value)) =>
      is_match(host, hosts) and setting == accepted_setting and value == accepted_value
  }
}

pub spec fn is_match(name: Str, pattern: Pattern) -> Bool {
  match pattern {
    :exact(whole) => name == whole
    :prefix(start) => name.starts_with(start)
  }
}
