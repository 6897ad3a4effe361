// The vote on one setting, as it changes. It's consulted after every change, so it keeps track of
// who's ahead, and never has to look through all the values.

// The values are numbered from 0. `values_with[n]` is how many of them have n votes, and `most` is
// the most that any has.
pub type RunningTally { pub readonly votes: List<Size>, values_with: List<Int>, most: Size }
  claim @most < @values_with.size
  claim every n in 0..@values_with.size { @values_with[n] == @votes.count(held => held == n) }
  claim every held in @votes { held <= @most }
  claim @most == 0 or @values_with[@most] > 0

pub fn RunningTally.new(value_count: Size) -> RunningTally {
  claim result.votes.size == value_count and every held in result.votes { held == 0 }

  RunningTally { votes: List.filled(value_count, Size(0)), values_with: [value_count], most: 0 }
}

pub fn RunningTally.cast(edit self, value: Size) {
  require value < @votes.size

  claim @votes == (old @votes).with_item_at(value, old @votes[value] + 1)

  held = @votes[value]
  if held + 1 == @values_with.size { @values_with.push(0) }
  @votes[value] = held + 1
  @values_with[held] -= 1
  @values_with[held + 1] += 1
  @most = max(@most, held + 1)
}

pub fn RunningTally.withdraw(edit self, value: Size) {
  require value < @votes.size and @votes[value] > 0

  claim @votes == (old @votes).with_item_at(value, old @votes[value] - 1)

  held = @votes[value]
  @votes[value] = held - 1
  @values_with[held] -= 1
  @values_with[held - 1] += 1
  if @values_with[@most] == 0 { @most -= 1 }
}

// Whether some other value prevails.
pub fn RunningTally.is_against(self, value: Size) -> Bool {
  require value < @votes.size

  claim result == any normal in 0..@votes.size {
    normal != value
      and every other in 0..@votes.size { other == normal or @votes[other] < @votes[normal] }
  }

  @values_with[@most] == 1 and @votes[value] < @most
}

test "a lead is won, tied and lost" {
  var tally = RunningTally.new(3)
  expect not tally.is_against(0)

  for value in [1, 1, 2] { tally.cast(value) }
  expect [0, 1, 2].map(value => tally.is_against(value)) == [true, false, true]

  tally.withdraw(1)
  expect not [0, 1, 2].any(value => tally.is_against(value))

  tally.withdraw(1)
  expect [0, 1, 2].map(value => tally.is_against(value)) == [true, true, false]
}
