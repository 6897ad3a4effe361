// The saved data: every part of every report, as it arrived.
import server/saved_state
import server/store
import ./report { Edit, Header, Name, Number, Part, PartNumber }

const max_hosts = 100_000
const max_clock_lead = 5m

// `highest` is the highest report number that the host is known to have used.
data Host { highest: Number }

data Entry { header: Header, parts_held: PartNumber }
data Edits { edits: List<Edit> }

pub type Register {
  hosts: store.Table<Name, Host> = store.Table(max_rows: max_hosts),
  entries: store.Table<(Name, Number), Entry, store.OnDisk> = store.Table(),
  parts: store.Table<(Name, Number, PartNumber), Edits, store.OnDisk> = store.Table(),
}

pub Register is store.Tables

pub const database = saved_state.Database<Register>.new()

pub fn Register.new() -> Register { Register {} }

pub Register is saved_state.Stored {
  // This runs after every change, and nothing is saved if a rule is broken.
  fn rules(before: Register, after: Register, edit tx: saved_state.Tx) {
    parts_are_fixed = after.parts.all_old_rows(before.parts, _ => false)
    headers_are_fixed = after.entries.all_changes(
      before.entries,
      (_, old_entry, new_entry) => old_entry is none or old_entry?.header == new_entry?.header,
    )
    tx.guard_rule("a report is never changed or removed", parts_are_fixed and headers_are_fixed)
  }
}

// ## Receiving

pub table Refusal | word: Str {
  malformed       | "malformed"
  conflict        | "conflict"  // The number was already used for something else.
  in_future       | "in-future"
  out_of_order    | "out-of-order"  // Its time is before an earlier report's, or after a later one's.
}

pub type Receipt = saved(PartNumber) | refused(Refusal, highest: Number) | too_many_hosts

// Saves a part, unless it's refused. Either way, the register now knows that the host has used this
// number, so a refused report leaves a gap and doesn't just go unnoticed.
pub fn Register.receive(
  edit self,
  host: Name,
  number: Number,
  part: Part?,
  now: Moment,
) -> Receipt {
  known = @hosts.get(host)?.highest
  if known is none and @hosts.size() >= max_hosts { return :too_many_hosts }
  highest: Number = max(known else number, number)
  if known != highest { @hosts.put(host, Host { highest }) }

  readable = part else return :refused(:malformed, highest)
  @save_part(host, number, readable, now) catch Refusal(why) { return :refused(why, highest) }
  :saved(readable.position)
}

// An exact repeat succeeds and changes nothing, since the first acknowledgment may have been lost.
fn Register.save_part(edit self, host: Name, number: Number, part: Part, now: Moment) {
  var parts_held = 0
  if @entries.get((host, number)) is some(entry) {
    if entry.header != part.header { fail Refusal.conflict }
    if @parts.get((host, number, part.position)) is some(saved) {
      if saved.edits != part.edits { fail Refusal.conflict }
      return
    }

    parts_held = entry.parts_held
  } else {
    @check_time(host, number, part.header.time, now)
  }

  @parts.insert((host, number, part.position), Edits { edits: part.edits })
  @entries.put((host, number), Entry { header: part.header, parts_held: parts_held + 1 })
}

// Keeps each host's times in the order of its numbers, so that "as of this time" always means its
// reports up to some number. One dated far ahead would then block all that follow it.
fn Register.check_time(self, host: Name, number: Number, time: Moment, now: Moment) {
  if time > now + max_clock_lead { fail Refusal.in_future }

  earlier = @entries.all().under(host).before((host, number)).reversed().limit(1).values()
  later = @entries.all().under(host).after((host, number)).limit(1).values()
  if earlier.any(entry => entry.header.time > time)
      or later.any(entry => entry.header.time < time) {
    fail Refusal.out_of_order
  }
}

// ## Reading

pub fn Register.host_names(self) -> List<Name> { @hosts.all().keys() }
