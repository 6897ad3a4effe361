// Finds when a host became an outlier, by replaying its role's vote from the start. The host's own
// history isn't enough, since it may have stood still while its peers moved on.
import ./register { Register }
import ./report { Name, Setting }
import ./view { View }
import ./vote { Tally }

pub type Cause =
  | host_changed
  | vote_changed  // The host kept its value, and the vote turned against it.
  | joined        // It was already an outlier when it was first seen in the role.
  // It may have begun at any time while the host was uncertain.
  | after_gap(uncertain_since: Moment)

// `time` is when the host was first seen to be an outlier, since it last seemed not to be one.
pub data Onset { time: Moment, cause: Cause }

// A host's part in the role's vote on one setting.
type Stance =
  | outside
  | uncertain_elsewhere  // It may have moved to this role, in a snapshot that's missing.
  | abstains(best_guess: Text?)
  | votes(Text?)

fn Stance.is_uncertain(self) -> Bool { self is :uncertain_elsewhere | :abstains(_) }

// One host's change of stance. `is_own` says whether that's the host that was asked about.
data Shift { time: Moment, is_own: Bool, before: Stance, after: Stance }

// Returns an onset for each of `settings` for which `host` is an outlier in `role` at `time`.
pub fn find(
  register: Register,
  host: Name,
  role: Name,
  settings: [Setting],
  time: Moment,
) -> Map<Setting, Onset> {
  var onsets = Map<Setting, Onset>()
  if settings.is_empty() { return onsets }

  watched = Set.of(settings)
  var shifts = Map<Setting, List<Shift>>()
  for member in register.hosts_ever_in(role) {
    var stances = Map<Setting, Stance>()
    register.follow(member, watched, time, (since, view, affected) => {
      for setting in affected {
        before = stances.get(setting) else :outside
        after = stance_of(view, role, setting)
        if after == before { continue }
        shift = Shift { time: since, is_own: member == host, before, after }
        shifts.get_or_insert(setting, []).push(shift)
        stances.put(setting, after)
      }
    })
  }

  for setting, edit in_order in shifts {
    in_order.sort_by(shift => shift.time)
    if replay_vote(in_order) is some(onset) { onsets.put(setting, onset) }
  }

  onsets
}

fn stance_of(view: View, role: Name, setting: Setting) -> Stance {
  if view.role is none { return :outside }
  if view.role != role {
    return if view.is_certain() { :outside } else { :uncertain_elsewhere }
  }

  value = view.settings.get(setting)
  if view.is_certain() { :votes(value) } else { :abstains(value) }
}

// `shifts` is in order of time. Returns none if the host doesn't differ at the end.
fn replay_vote(shifts: [Shift]) -> Onset? {
  var tally = Tally {}, own = Stance.outside, own_since = Moment.epoch(), onset: Onset? = none
  for together in shifts.chunks_by(shift => shift.time) {
    time = together[0].time
    var cause = Cause.vote_changed
    for shift in together {
      if shift.before is :votes(value) { tally.withdraw(value) }
      if shift.after is :votes(value) { tally.cast(value) }
      if not shift.is_own { continue }
      cause = match shift.before {
        :outside => :joined
        :uncertain_elsewhere | :abstains(_) => :after_gap(own_since)
        :votes(_) => :host_changed
      }

      if not own.is_uncertain() { own_since = time }
      own = shift.after
    }

    match own {
      // A difference can't be seen to begin in a gap, but it can be seen to end.
      :abstains(value) if tally.verdict().is_against(value) => {}
      :votes(value) if tally.verdict().is_against(value) => onset = onset else Onset { time, cause }
      else => onset = none
    }
  }

  onset
}
