// The saved data: every part of every report, as it arrived, and every waiver.
part register_rules, register_meaning, register_shortcuts, register_timeline, register_truth
part register_conflicts, register_reading, register_views, register_waivers

import server/saved_state
import server/store
import ./as_of { AsOf }
import ./replay { Replay }
import ./report { Edit, Header, Kind, Name, Number, Part, PartNumber, Report, Setting }
import ./silence { Silence }
import ./view { View }
import ./waiver { Act, Terms, Waiver, WaiverNumber }

const max_hosts = 100_000
const max_clock_lead = 5m

// A number of reports, which is the number of the last of them, or 0.
type Count = Int where 0 <= it <= 1_000_000_000_000_000_000

// `highest` is the highest report number that the host is known to have used. `has_conflicts` says
// whether it has ever had one, which saves looking on disk for most hosts.
data Host { highest: Number, has_conflicts: Bool = false }

// `is_empty` says that none of the parts held has an edit, so they needn't be read. Older servers
// didn't set it, so an entry without it may have no edits either.
data Entry { header: Header, parts_held: PartNumber, is_empty: Bool = false }

data Edits { edits: List<Edit> }

// Says that a host has sent a snapshot in a role, at any time. Its key is the role and the host.
data Membership {}

// Says that a report was refused because its number was taken. Its key is the host, and that
// report's time and number, so a repeat adds nothing.
data Refused {}

fn Entry.is_whole(self) -> Bool { @parts_held == @header.part_count }

fn Entry.is_whole_snapshot(self) -> Bool { @is_whole() and @header.kind is :snapshot(_) }

// The role that this report puts its host in, if any.
fn Entry.role(self) -> Name? {
  if @is_whole() and @header.kind is :snapshot(role) { role } else { none }
}

data EntryIndexes { time: store.Index<(Name, Moment, Number)> }

EntryIndexes is store.Indexes<(Name, Number), Entry> {
  fn add_keys(edit self, id: (Name, Number), entry: Entry) {
    @time.add((id.0, entry.header.time, id.1))
  }
}

data WaiverIndexes { role: store.Index<Name> }

WaiverIndexes is store.Indexes<WaiverNumber, Waiver> {
  fn add_keys(edit self, _number: WaiverNumber, row: Waiver) { @role.add(row.terms.role) }
}

pub type Register {
  hosts: store.Table<Name, Host> = store.Table(max_rows: max_hosts),
  entries: store.Table<(Name, Number), Entry, store.OnDisk, EntryIndexes> = store.Table(),
  parts: store.Table<(Name, Number, PartNumber), Edits, store.OnDisk> = store.Table(),
  memberships: store.Table<(Name, Name), Membership, store.OnDisk> = store.Table(),

  // A snapshot usually says little that's new. Its shortcut is the change that has the same effect,
  // which a scan of the host's history reads in its place. Not every snapshot has one.
  shortcuts: store.Table<(Name, Number), Edits, store.OnDisk> = store.Table(),

  conflicts: store.Table<(Name, Moment, Number), Refused, store.OnDisk> = store.Table(),
  waivers: store.Table<WaiverNumber, Waiver, store.InMemory, WaiverIndexes> = store.Table(),
}

pub Register is store.Tables

pub const database = saved_state.Database<Register>.new()

pub fn Register.new() -> Register { Register {} }

// ## Receiving

pub table Refusal | word: Str {
  malformed       | "malformed"
  conflict        | "conflict"  // The number was already used for something else.
  in_future       | "in-future"
  out_of_order    | "out-of-order"  // Its time is before an earlier report's, or after a later one's.
}

pub type Receipt = saved(PartNumber) | refused(Refusal, highest: Number) | too_many_hosts

// Saves a part, unless it's refused. Either way, the register now knows that the host has used this
// number, so a refused report leaves a gap or a conflict, and doesn't just go unnoticed.
pub fn Register.receive(
  edit self,
  host: Name,
  number: Number,
  part: Part?,
  now: Moment,
) -> Receipt {
  claim if (old self).is_valid() { @is_valid() }
  claim identical(@waivers, old @waivers)

  // **What's acknowledged is what's saved,** and nothing else is.
  claim if result is :saved(position) {
    part is some(sent)
      and position == sent.position
      and @has_part(host, number, sent)
      and @has_only_added(old self, host, number, position)
  } else {
    identical(self, Register { ..old self, hosts: @hosts, conflicts: @conflicts })
  }

  // A conflict is just the reuse of a number, and is recorded under its own time and number.
  claim if part is some(sent) and (old self).is_reuse(host, number, sent, now) {
    result is :refused(:conflict, _) | :too_many_hosts
  }

  claim if result is :refused(:conflict, _) {
    part is some(sent)
      and (old self).is_reuse(host, number, sent, now)
      and @conflicts.row((host, sent.header.time, number)) is not none
      and @conflicts.differs_only_at(old @conflicts, (host, sent.header.time, number))
  } else {
    identical(@conflicts, old @conflicts)
  }

  // A number is used up even by a report that's refused.
  claim result is :too_many_hosts or @highest(host) == max((old self).highest(host), number)
  claim every other: Name {
    other == host or @highest(other) == (old self).highest(other)
  }

  claim (result is :too_many_hosts)
    == ((old self).highest(host) == 0 and (old @hosts).count_in(:all) >= 100_000)

  // A part that fits with what's saved is never refused.
  claim if part is some(sent) and (old self).fits(host, number, sent, now) {
    result is not :refused(_, _)
  }

  // **A host that's seen to reuse a number is uncertain,** until it sends a newer snapshot.
  claim every time: Moment {
    if part is some(sent)
        and (old self).is_reuse(host, number, sent, now)
        and (old self).is_valid() {
      time < sent.header.time
        or @has_newer_snapshot(host, number, sent.header.time, time)
        or not @is_certain_at(host, time)
    }
  }

  known = @hosts.get(host)
  if known is none and @hosts.size() >= max_hosts { return :too_many_hosts }
  highest: Number = max(known?.highest else number, number)
  if known?.highest != highest {
    @hosts.put(host, Host { highest, has_conflicts: known?.has_conflicts else false })
  }

  prove if (old self).is_valid() { @has_shortcuts_right() }

  readable = part else return :refused(:malformed, highest)
  @save_part(host, number, readable, now) catch Refusal(why) {
    key = (host, readable.header.time, number)
    if why is :conflict and not @conflicts.has(key) {
      @conflicts.put(key, Refused {})
      @hosts.put(host, Host { highest, has_conflicts: true })
    }

    return :refused(why, highest)
  }

  :saved(readable.position)
}

// An exact repeat succeeds and changes nothing, since the first acknowledgment may have been lost.
fn Register.save_part(edit self, host: Name, number: Number, part: Part, now: Moment) {
  claim if (old self).is_valid() and (old self).highest(host) >= number { @is_valid() }
  claim if fails {
    identical(self, old self) and not @fits(host, number, part, now)
  }

  claim if succeeds {
    @has_part(host, number, part) and @has_only_added(old self, host, number, part.position)
  }

  claim (fails Refusal.conflict) == (old self).is_reuse(host, number, part, now)
  claim identical(@hosts, old @hosts) and identical(@conflicts, old @conflicts)
  claim identical(@waivers, old @waivers)

  spec was = self
  var parts_held = 0, is_empty = part.edits.is_empty()
  if @entries.get((host, number)) is some(entry) {
    if entry.header != part.header { fail refusal_of_reuse(part, now) }
    if @parts.get((host, number, part.position)) is some(saved) {
      if saved.edits != part.edits { fail refusal_of_reuse(part, now) }
      return
    }

    parts_held = entry.parts_held
    is_empty = is_empty and entry.is_empty
  } else {
    @check_time(host, number, part.header.time, now)
    if part.header.kind is :snapshot(role) { @memberships.put((role, host), Membership {}) }
  }

  @parts.insert((host, number, part.position), Edits { edits: part.edits })
  updated = Entry { header: part.header, parts_held: parts_held + 1, is_empty }
  @entries.put((host, number), updated)
  prove if was.is_valid() { @has_parts_counted() } by {
    part_is_counted(was, self, host, number, part)
  }

  prove if was.is_valid() { @has_empty_marks_right() }

  // A report that lacked a part wasn't whole, so this one changes none that a shortcut rests on.
  prove if was.is_valid() { @keeps_whole_reports(was) }
  prove if was.is_valid() { @has_shortcuts_right() } by { shortcuts_stay_right(was, self) }

  if updated.is_whole_snapshot() { @save_shortcut(host, number) }
}

// No snapshot could end a conflict that's dated far ahead, until that time came.
fn refusal_of_reuse(part: Part, now: Moment) -> Refusal {
  if part.header.time > now + max_clock_lead { :in_future } else { :conflict }
}

// Keeps each host's times in the order of its numbers, so that "as of this time" always means its
// reports up to some number. One dated far ahead would then block all that follow it.
fn Register.check_time(self, host: Name, number: Number, time: Moment, now: Moment) {
  claim if succeeds and @has_times_in_order() { @is_timely(host, number, time, now) }
  claim if @is_timely(host, number, time, now) { succeeds }

  if time > now + max_clock_lead { fail Refusal.in_future }
  if @entry_before(host, number) is some((_, earlier)) and earlier.header.time > time {
    fail Refusal.out_of_order
  }

  if @entry_after(host, number) is some((_, later)) and later.header.time < time {
    fail Refusal.out_of_order
  }
}

fn Register.entry_before(self, host: Name, number: Number) -> (Number, Entry)? {
  claim if result is some((found, entry)) { found < number and @entry(host, found) == entry }
  claim @has_none_between(host, if result is some((found, _)) { found } else { 0 }, number)

  for row in @entries.all().under(host).before((host, number)).reversed() {
    return (row.key().1, row.value())
  }

  none
}

fn Register.entry_after(self, host: Name, number: Number) -> (Number, Entry)? {
  claim if result is some((found, entry)) {
    found > number and @entry(host, found) == entry and @has_none_between(host, number, found)
  } else {
    every later: Number { later <= number or @entry(host, later) is none }
  }

  for row in @entries.all().under(host).after((host, number)) { return (row.key().1, row.value()) }

  none
}

// ## Hosts and roles

pub fn Register.host_names(self) -> List<Name> { @hosts.all().keys() }

pub fn Register.has_host(self, host: Name) -> Bool { @hosts.has(host) }

pub fn Register.has_role(self, role: Name) -> Bool {
  for _ in @memberships.all().under(role) { return true }

  false
}

pub fn Register.hosts_ever_in(self, role: Name) -> List<Name> {
  claim result.all_distinct(host => host)
  claim every host: Name { result.has(host) == @was_ever_in(host, role) }

  @memberships.all().under(role).keys().map(((_, host)) => host)
}
