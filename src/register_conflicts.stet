// Decides when a conflict holds. A host that has reused a number has made a report that the
// register lacks, though no number is missing.
part of register

// A report's place in its host's history. A conflict has that of the report that was refused.
data Stamp { time: Moment, number: Number }

// Of a host's whole snapshots up to some time, the latest has the highest number too. So if any of
// them ends a conflict, that one does.
fn is_ended_by(conflict: Stamp, snapshot: Stamp?) -> Bool {
  snapshot is some(newer) and newer.number > conflict.number and newer.time >= conflict.time
}

// The numbers whose conflicts hold at a time, by which the host may have made `count` reports.
fn Register.conflicts_at(self, host: Name, time: Moment, count: Count) -> List<Number> {
  claim if @is_valid() and count == @count_at(host, time) {
    result.is_empty() == not @has_conflict_at(host, time)
  }

  begun = @conflicts_through(host, time)
  if begun.is_empty() { return [] }

  snapshot = @latest_snapshot(host, count)
  var numbers = begun.filter(it => not is_ended_by(it, snapshot)).map(it => it.number)
  numbers.sort()
  numbers.dedup()
  numbers
}

// The conflicts that are dated up to a time, in order of time, whether or not they've ended.
fn Register.conflicts_through(self, host: Name, time: Moment) -> List<Stamp> {
  claim is_by_time(result)
  claim if @has_conflicts_marked() { @are_conflicts_through(result, host, time) }

  if @hosts.get(host)?.has_conflicts != true { return [] }
  var begun = List<Stamp>()
  for row in @conflicts.all().under(host) {
    invariant is_by_time(begun) and every conflict in begun { conflict.time <= time }
    invariant every conflict: Stamp {
      is_left = _rest.rows_left().has((host, conflict.time, conflict.number))
      (begun.has(conflict) or is_left) == @was_refused(host, conflict)
        and if is_left and begun.last() is some(last) { last.time <= conflict.time }
    }

    if row.key().1 > time { break }
    begun.push(Stamp { time: row.key().1, number: row.key().2 })
  }

  begun
}

fn Register.latest_snapshot(self, host: Name, count: Count) -> Stamp? {
  claim @is_latest_snapshot(result, host, count)

  for row in @entries.all().under(host).through((host, count)).reversed() {
    entry = row.value()
    if entry.is_whole_snapshot() {
      return Stamp { time: entry.header.time, number: row.key().1 }
    }
  }

  none
}

// ## Going through a host's history

// A host's conflicts in order of time, of which the first `passed` have begun.
type ConflictWalk { all: List<Stamp>, passed: Size = 0, highest: Stamp? = none }
  claim is_by_time(@all) and @passed <= @all.size
  claim (@highest is none) == (@passed == 0)
  claim if @highest is some(top) {
    @all[..@passed].has(top) and every i in 0..@passed { @all[i].number <= top.number }
  }

fn ConflictWalk.next_time(self) -> Moment? { @all.get(@passed)?.time }

fn ConflictWalk.pass_through(edit self, time: Moment) {
  claim @all == old @all
  claim every i in @passed..@all.size { @all[i].time > time }
  claim if (old self).has_only_passed(time) { @has_only_passed(time) }

  while @all.get(@passed) is some(next) and next.time <= time {
    if next.number > (@highest?.number else 0) { @highest = next }
    @passed += 1
  }
}

// Whether any that it has passed still holds. A snapshot that ends both the latest conflict and the
// one with the highest number ends them all, so there's no need to look at the rest.
fn ConflictWalk.any_holds(self, snapshot: Stamp?) -> Bool {
  claim result == not every i in 0..@passed { is_ended_by(@all[i], snapshot) }

  highest = @highest else return false
  not is_ended_by(@all[@passed - 1], snapshot) or not is_ended_by(highest, snapshot)
}

// ## What the claims mean

spec fn Register.are_conflicts_through(self, listed: [Stamp], host: Name, time: Moment) -> Bool {
  every conflict: Stamp {
    listed.has(conflict) == (@was_refused(host, conflict) and conflict.time <= time)
  }
}

spec fn is_by_time(listed: [Stamp]) -> Bool {
  every i in 0..listed.size, j in 0..i { listed[j].time <= listed[i].time }
}

// None that it has passed is later than this. With no time, it has passed none.
spec fn ConflictWalk.has_only_passed(self, time: Moment?) -> Bool {
  every i in 0..@passed { time is some(limit) and @all[i].time <= limit }
}

spec fn are_all_ended(listed: [Stamp], time: Moment, snapshot: Stamp?) -> Bool {
  every conflict in listed { conflict.time > time or is_ended_by(conflict, snapshot) }
}

spec fn Register.is_latest_snapshot(self, snapshot: Stamp?, host: Name, count: Int) -> Bool {
  (if snapshot is some(found) {
    found.number <= count
      and @entry(host, found.number) is some(entry)
      and entry.is_whole_snapshot()
      and entry.header.time == found.time
  })
    and every number: Number {
      if (snapshot?.number else 0) < number <= count {
        @entry(host, number)?.is_whole_snapshot() != true
      }
    }
}

// The latest snapshot alone decides whether a host has a conflict. The prover can do without this,
// but it's why the code keeps just one snapshot, where the rule speaks of any.
proof fn latest_snapshot_decides(
  register: Register,
  host: Name,
  listed: [Stamp],
  until: Moment,
  snapshot: Stamp?,
  time: Moment,
) {
  require register.is_valid() and register.are_conflicts_through(listed, host, until)
  require time <= until
  require register.is_latest_snapshot(snapshot, host, register.count_at(host, time))

  claim are_all_ended(listed, time, snapshot) == not register.has_conflict_at(host, time)

  prove every conflict: Stamp {
    is_ended_by(conflict, snapshot)
      == register.has_newer_snapshot(host, conflict.number, conflict.time, time)
  }
}
