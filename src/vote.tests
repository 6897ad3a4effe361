import ./helpers { snapshot }
import ./replay

fn certain(edits: Str) -> View { View(replay.rebuild([snapshot(1, edits)], 2), [], none) }

fn uncertain(edits: Str) -> View { View(replay.rebuild([snapshot(1, edits)], 3), [], none) }

fn norms_of(views: [View]) -> Norms {
  var poll = Poll.new()
  for each_view in views { poll.add(each_view) }

  poll.norms()
}

// Lists each host's deviations.
fn outliers(views: [View]) -> List<Text> {
  norms = norms_of(views)
  views.map(it => norms.deviations(it).keys().sorted().map(setting => "{setting}").join(" "))
}

test "the value with the most votes prevails, even without a majority" {
  views = ["a=1", "a=2", "a=2", "a=3", "a=4"].map(edits => certain(edits))
  expect norms_of(views).verdict("a") == :prevails("2")
  expect outliers(views) == ["a", "", "", "a", "a"]
}

test "a setting that's lacking or extra is a deviation, and an empty value isn't a lacking one" {
  expect outliers([certain("a="), certain("a= b=1"), certain("")]) == ["", "b", "a"]
}

test "a tie is a split, in which even a host with a third value is no outlier" {
  views = ["a=1", "a=3", "a=1", "", ""].map(edits => certain(edits))
  expect norms_of(views).verdict("a") == :split
  expect outliers(views).all(it => it == "")
}

test "uncertain hosts don't vote, don't break a tie, and aren't outliers" {
  views = [certain("a=1 b=1"), certain("a=1 b=2"), uncertain("a=2 b=2"), uncertain("a=2")]
  expect norms_of(views).verdict("a") == :prevails("1") and norms_of(views).verdict("b") == :split
  expect outliers(views).all(it => it == "")
}

test "a host on its own is normal" {
  expect outliers([each(certain("a=1"), uncertain("a=1"))]) == [""]
}
