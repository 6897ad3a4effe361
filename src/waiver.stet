// An administrator's record that something is expected, and when it's in force.
import ./report { Name, Setting }

// Waivers are numbered from 1, across the register.
pub type WaiverNumber = Int where it >= 1

pub type Reason = Text where it.size > 0

// Matches the names of hosts or of settings.
pub type Pattern = exact(Text) | prefix(Text)

// What a waiver covers. `value` is none to accept the lack of a setting.
pub type Scope = ignore(settings: Pattern) | accept(hosts: Pattern, setting: Setting, value: Text?)

// What the administrator asked for. With no `from`, the waiver starts when it's made.
pub data Terms { role: Name, scope: Scope, from: Moment?, until: Moment?, reason: Reason }

// Who did something, and when by the server's clock.
pub data Act { administrator: Text, time: Moment }

pub data Waiver { terms: Terms, made: Act, withdrawn: Act? = none }

pub fn Waiver.start(self) -> Moment { @terms.from else @made.time }

// The time at which a waiver is judged, which is a question's `at` or else the server's clock.
pub type WaiverTime = at(Moment) | now(Moment)

// What an answer hides. A question that asks for `all` hides nothing.
pub type Hiding = nothing | waived_at(WaiverTime)

pub type State = pending | active | ended

pub fn Waiver.state(self, judged: WaiverTime) -> State {
  // A withdrawal is in the past as soon as it's made, even if the clock is then set back.
  (time, is_withdrawn) = match judged {
    :at(then) => (then, @withdrawn is some(act) and act.time <= then)
    :now(clock) => (clock, @withdrawn is not none)
  }

  if is_withdrawn or (@terms.until is some(until) and until <= time) { return :ended }
  if time < @start() { :pending } else { :active }
}
