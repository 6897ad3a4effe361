// Saves the change that has the same effect as a snapshot, with a proof that it always will.
part of register

// Other reports wait while a shortcut is worked out, so one that would take long to read or write
// is skipped.
const max_parts_for_shortcut = 2_000
const max_shortcut_bytes = 250_000

// A shortcut is saved only if the replay just before the snapshot is complete. No report that
// arrives later can change that (`complete_replay_lasts`), so the shortcut stays right.
fn Register.save_shortcut(edit self, host: Name, number: Number) {
  claim identical(self, Register { ..old self, shortcuts: @shortcuts })
  claim if (old self).has_shortcuts_right()
      and @has_entries_right()
      and @entry(host, number)?.is_whole_snapshot() == true {
    @has_shortcuts_right()
  }

  previous = Number.of(number - 1) else return
  if not @is_near_snapshot(host, previous) { return }
  before = @replay_after(host, previous, :settings)
  after = @replay_after(host, number, :settings)
  if not before.is_complete() or before.role != after.role { return }

  edits = before.edits_to(after)
  bytes = edits.sum(it => it.setting.size + (it.value?.size else 0))
  if bytes > max_shortcut_bytes { return }
  prove if @has_entries_right() and @entry(host, number)?.is_whole_snapshot() == true {
    (old self).is_shortcut(host, number, edits)
  }

  @shortcuts.insert((host, number), Edits { edits })
}

fn Register.is_near_snapshot(self, host: Name, last: Number) -> Bool {
  var parts = 0
  for row in @entries.all().under(host).through((host, last)).reversed() {
    entry = row.value()
    parts += entry.parts_held
    if parts > max_parts_for_shortcut { return false }
    if entry.is_whole_snapshot() { return true }
  }

  false
}

// ## Why a shortcut stays right

spec fn Register.has_shortcuts_right(self) -> Bool {
  every host: Name, number: Number {
    if @shortcuts.row((host, number)) is some(shortcut) {
      @is_shortcut(host, number, shortcut.edits)
    }
  }
}

// A change with these edits would leave the host just as its report with this number does.
spec fn Register.is_shortcut(self, host: Name, number: Number, edits: [Edit]) -> Bool {
  @is_complete_after(host, number - 1)
    and @is_complete_after(host, number)
    and @role_after(host, number - 1) == @role_after(host, number)
    and every setting: Setting {
      replay.after_edits(@value_after(host, number - 1, setting), edits, setting)
        == @value_after(host, number, setting)
    }
}

spec fn Register.keeps_whole_reports(self, was: Register) -> Bool {
  every host: Name, number: Number {
    if was.entry(host, number) is some(entry) and entry.is_whole() {
      @entry(host, number) == entry and have_same_parts(was.parts, @parts, host, number)
    }
  }
}

spec fn have_same_parts(a: Parts, b: Parts, host: Name, number: Number) -> Bool {
  every position: PartNumber {
    a.row((host, number, position)) == b.row((host, number, position))
  }
}

proof fn shortcuts_stay_right(was: Register, now: Register) {
  require was.has_shortcuts_right() and now.keeps_whole_reports(was)
  require identical(now.shortcuts, was.shortcuts)

  claim now.has_shortcuts_right()

  prove every host: Name, number: Number {
    if now.shortcuts.row((host, number)) is some(shortcut) {
      now.is_shortcut(host, number, shortcut.edits)
    }
  } by {
    if now.shortcuts.row((host, number)) is some(saved) {
      shortcut_stays_right(was, now, host, number, saved.edits)
    }
  }
}

proof fn shortcut_stays_right(
  was: Register,
  now: Register,
  host: Name,
  number: Number,
  edits: [Edit],
) {
  require now.keeps_whole_reports(was) and was.is_shortcut(host, number, edits)

  claim now.is_shortcut(host, number, edits)

  complete_replay_lasts(was, now, host, number - 1)
}

// Once the replay up to some report is complete, nothing that arrives later changes it.
proof fn complete_replay_lasts(was: Register, now: Register, host: Name, count: Int) {
  require now.keeps_whole_reports(was) and was.is_complete_after(host, count)
  decreases count

  claim now.is_complete_after(host, count)
  claim now.role_after(host, count) == was.role_after(host, count)
  claim every setting: Setting {
    now.value_after(host, count, setting) == was.value_after(host, count, setting)
  }

  same_parts_join_alike(was.parts, now.parts, host, Number(count), 1_000)
  if was.entry(host, count)?.header.kind is some(:change) {
    complete_replay_lasts(was, now, host, count - 1)
  }
}

proof fn same_parts_join_alike(a: Parts, b: Parts, host: Name, number: Number, last: Int) {
  require have_same_parts(a, b, host, number)
  decreases last

  claim joined(a, host, number, last) == joined(b, host, number, last)

  if last > 0 { same_parts_join_alike(a, b, host, number, last - 1) }
}
