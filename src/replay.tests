import ./helpers { change, partial, snapshot }

fn shown(replay: Replay) -> Text {
  replay.settings.map((setting, value) => "{setting}={value}").sorted().join(" ")
}

test "changes are applied to the latest snapshot" {
  replay = rebuild([snapshot(1, "x=0"), snapshot(2, "a=1 b=1"), change(3, "a=2 b c=1 c=3")], 4)
  expect replay.is_complete() and replay.role == "web" and shown(replay) == "a=2 c=3"
}

test "nothing is complete until the first whole snapshot" {
  expect not rebuild([], 1).is_complete()
  expect not rebuild([change(1, "a=1")], 2).is_complete()
  expect not rebuild([partial(snapshot(1, "a=1"))], 2).is_complete()
  expect rebuild([snapshot(9, "")], 10).is_complete()
}

test "later changes don't mend a gap, but are still applied" {
  replay = rebuild([snapshot(1, "a=1"), change(4, "b=1"), partial(change(5, "")), change(6, "")], 7)
  expect not replay.is_complete() and shown(replay) == "a=1 b=1"
  expect replay.gaps == [Gap { first: 2, last: 3 }, Gap { first: 5, last: 5 }]
}

test "a newer snapshot mends a gap, but only if it's whole" {
  expect rebuild([snapshot(1, "a=1"), change(3, ""), snapshot(5, "a=2")], 6).is_complete()
  expect not rebuild([snapshot(1, "a=1"), change(3, ""), partial(snapshot(4, ""))], 5).is_complete()
}

test "a gap begins right after the report before it" {
  replay = rebuild([snapshot(1, "a=1")], 3)
  expect not replay.is_complete() and replay.gaps == [Gap { first: 2, last: 2 }]
}

test "missing reports in a row are one gap" {
  expect rebuild([snapshot(1, ""), partial(change(3, ""))], 6).gaps == [Gap { first: 2, last: 5 }]
}
