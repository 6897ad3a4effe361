// What's known of a host at one time, and whether it may vote then.
import ./replay { Gap, Replay }
import ./report { Name, Number, Setting }

// `role`, `settings` and `gaps` are as in a Replay. `conflicts` has all the numbers whose conflicts
// hold, in order. With a gap or a conflict, `settings` is only a best guess. `silent_last` is the
// date of a silent host's latest report, and is none for any other host.
pub type View {
  pub readonly role: Name?,
  pub readonly settings: Map<Setting, Text>,
  pub readonly gaps: List<Gap>,
  pub readonly conflicts: List<Number>,
  pub readonly silent_last: Moment?,
}

pub fn View.new(take rebuilt: Replay, take conflicts: List<Number>, silent_last: Moment?) -> View {
  (role, settings, gaps) = rebuilt.finish()
  View { role, settings, gaps, conflicts, silent_last }
}

pub fn View.is_certain(self) -> Bool {
  @role is not none and @gaps.is_empty() and @conflicts.is_empty()
}

pub fn View.is_silent(self) -> Bool { @silent_last is not none }

pub fn View.may_vote(self) -> Bool { @is_certain() and not @is_silent() }

pub fn View.outline(self) -> View { View { ..self, settings: Map() } }
