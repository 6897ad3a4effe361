// Finds when a host became an outlier, by replaying its role's vote from the start. The host's own
// history isn't enough, since it may have stood still while its peers moved on.
import ./as_of { AsOf }
import ./register { Phase, Register }
import ./report { Name, Setting }
import ./running_tally { RunningTally }
import ./silence { Silence }

pub type Cause =
  | host_changed
  | vote_changed  // The host kept its value, and the vote turned against it.
  | joined        // It was already an outlier when it was first seen in the role.
  // It may have begun at any time while the host was uncertain.
  | after_gap(uncertain_since: Moment)

// `time` is when the host was first seen to be an outlier, since it last seemed not to be one.
pub data Onset { time: Moment, cause: Cause }

// A host's part in the role's vote.
type Standing =
  | outside
  | uncertain_elsewhere  // It may have moved to this role, in a snapshot that's missing.
  | abstains
  | silent  // It would vote, but has been quiet for too long.
  | votes

fn Standing.is_uncertain(self) -> Bool { self is :uncertain_elsewhere | :abstains }

fn standing_in(role: Name, phase: Phase, is_silent: Bool) -> Standing {
  if phase.rebuilt.role is none { return :outside }
  if phase.is_certain {
    if phase.rebuilt.role != role { :outside } else if is_silent { :silent } else { :votes }
  } else {
    if phase.rebuilt.role == role { :abstains } else { :uncertain_elsewhere }
  }
}

// A setting's values are numbered as they're first seen, after the lack of one.
const absent = 0

// One host in the vote on one setting. While it's uncertain, `value` is a best guess.
data Seat { standing: Standing = :outside, value: Size = absent }

// A change to a seat. The seats are numbered in the order of the role's hosts.
data Shift { time: Moment, seat: Size, to: Update }
type Update = standing(Standing) | value(Size)

// The changes to one setting, on all of the hosts.
data Changes { shifts: List<Shift> = [], numbers: Map<Text, Size> = Map() }

fn Changes.number_of(edit self, value: Text?) -> Size {
  next: Size = @numbers.size + 1
  @numbers.get_or_insert(value else return absent, next)
}

// What happened in a role. A change of standing affects every setting, but is kept only once, or a
// host that differs in thousands would take gigabytes.
data Past { standings: List<Shift> = [], changes: Map<Setting, Changes> = Map() }

// Returns an onset for each of `settings` for which `host` is an outlier in `role`.
pub fn find(
  register: Register,
  host: Name,
  role: Name,
  settings: [Setting],
  as_of: AsOf,
) -> Map<Setting, Onset> {
  var onsets = Map<Setting, Onset>()
  if settings.is_empty() { return onsets }

  members = register.hosts_ever_in(role)
  own_seat = members.find(host) else panic("an outlier is in the role")
  var past = read_past(register, members, role, Set.of(settings), as_of)

  // Each replay goes through every gap and silence. Settings that always changed together, as the
  // packages of one upgrade do, share one.
  var replayed = Map<List<Shift>, Onset>()
  for setting in settings {
    changes = past.changes.swap_remove(setting) else panic("the outlier or a peer has the setting")
    found =
      replayed.get(changes.shifts) else replay_vote(past.standings, changes, members.size, own_seat)
    onset = found else continue
    onsets.put(setting, onset)
    replayed.put(take changes.shifts, onset)
  }

  onsets
}

fn read_past(
  register: Register,
  members: [Name],
  role: Name,
  watched: Set<Setting>,
  as_of: AsOf,
) -> Past {
  var past = Past {}
  for seat, member in members {
    var attendance = Attendance { seat, role, silence: as_of.silence }
    var values = Map<Setting, Text>()
    register.follow(member, watched, as_of.reports_through, phase => {
      attendance.enter(phase, edit past.standings)
      past.add_values(seat, phase, edit values)
    })

    attendance.fall_silent_before(none, edit past.standings)
  }

  past.standings.sort_by_int(shift => shift.time.micros())  // so that each later sort is quick
  past
}

// `values` has what the seat's host had in the phase before, and is brought up to date.
fn Past.add_values(edit self, seat: Size, phase: Phase, edit values: Map<Setting, Text>) {
  for setting in phase.edited {
    value = phase.rebuilt.settings.get(setting)
    if value == values.get(setting) { continue }
    if value is some(text) { values.put(setting, text) } else { _ = values.swap_remove(setting) }

    edit changes = @changes.get_or_insert(setting, Changes {})
    number = changes.number_of(value)
    changes.shifts.push(Shift { time: phase.since, seat, to: :value(number) })
  }
}

// Follows one host's standing in a role, and adds a shift for each change in it. `silent_from` is
// when the host falls silent, unless another report comes first.
data Attendance {
  seat: Size,
  role: read Name,
  silence: Silence?,
  standing: Standing = :outside,
  silent_from: Moment? = none,
}

fn Attendance.enter(edit self, phase: Phase, edit shifts: List<Shift>) {
  @fall_silent_before(phase.since, edit shifts)

  // A report that's ahead of the server's clock doesn't end a silence yet.
  if @silence is some(rule) and phase.rebuilt.last_report is some(last) and last <= rule.judged_at {
    @silent_from = rule.start_after(last)
  }

  is_silent = @silent_from is some(start) and start <= phase.since
  @shift_to(standing_in(@role, phase, is_silent), phase.since, edit shifts)
}

// A silence needs no report to begin it, so it can begin within a phase. `end` is when the next
// phase begins, or none after the last.
fn Attendance.fall_silent_before(edit self, end: Moment?, edit shifts: List<Shift>) {
  start = @silent_from else return
  if @standing is :votes and (end is not some(limit) or start < limit) {
    @shift_to(:silent, start, edit shifts)
  }
}

fn Attendance.shift_to(edit self, standing: Standing, time: Moment, edit shifts: List<Shift>) {
  if standing == @standing { return }
  @standing = standing
  shifts.push(Shift { time, seat: @seat, to: :standing(standing) })
}

// Returns none if the host doesn't differ at the end.
fn replay_vote(standings: [Shift], changes: Changes, seat_count: Size, own_seat: Size) -> Onset? {
  var shifts = standings + changes.shifts
  shifts.sort_by_int(shift => shift.time.micros())

  var seats = List.filled(seat_count, Seat {}), tally = RunningTally.new(changes.numbers.size + 1)
  var uncertain_since = Moment.epoch(), onset: Onset? = none
  for together in shifts.chunks_by(shift => shift.time) {
    time = together[0].time
    before = seats[own_seat]
    for shift in together {
      edit seat = seats[shift.seat]
      if seat.standing is :votes { tally.withdraw(seat.value) }
      match shift.to {
        :standing(standing) => seat.standing = standing
        :value(value) => seat.value = value
      }

      if seat.standing is :votes { tally.cast(seat.value) }
    }

    own = seats[own_seat]
    if own.standing.is_uncertain() and not before.standing.is_uncertain() { uncertain_since = time }

    // A difference can't be seen to begin in a gap or a silence, but it can be seen to end.
    if own.standing is not :votes | :silent | :abstains or not tally.is_against(own.value) {
      onset = none
    } else if own.standing is :votes and onset is none {
      onset = Onset { time, cause: cause_of(before, own, uncertain_since) }
    }
  }

  onset
}

fn cause_of(before: Seat, after: Seat, uncertain_since: Moment) -> Cause {
  match before.standing {
    :outside => :joined
    :uncertain_elsewhere | :abstains => :after_gap(uncertain_since)
    :votes | :silent => if before.value == after.value { :vote_changed } else { :host_changed }
  }
}
