// Works out the prevailing value of each setting among a role's hosts, and who deviates from it.
// Not having a setting is a value like any other, and is written none.
import ./report { Setting }
import ./view { View }

// ## One setting

// How many hosts have each value.
pub data Tally { counts: Map<Text?, Int> = Map() }

pub fn Tally.votes_for(self, value: Text?) -> Int { @counts.get(value) else 0 }

// The values that have the most votes.
pub fn Tally.leaders(self) -> List<Text?> {
  claim result.all_distinct(value => value)
  claim every voted: Text?, value: Text? {
    if @votes_for(voted) > 0 {
      result.has(value) == every other: Text? { @votes_for(other) <= @votes_for(value) }
    }
  }

  most = @counts.values().max()
  @counts.keys().filter(value => @votes_for(value) == most)
}

pub type Verdict = prevails(Text?) | split

pub fn Tally.verdict(self) -> Verdict {
  claim if result is :prevails(value) { wins(self, value) }
  claim if result is :split {
    every value: Text? { not wins(self, value) }
  }

  var leader: Text? = none, most = 0, is_tied = true
  spec var rival: Text? = none
  for value, count in @counts {
    invariant most >= 0 and (most > 0 or is_tied)
    invariant if most > 0 { not _rest.has(leader) and @votes_for(leader) == most }
    invariant every seen: Text? {
      _rest.has(seen)
        or seen == leader
        or @votes_for(seen) < most
        or (is_tied and @votes_for(seen) == most)
    }

    invariant if most == 0 { _rest.has(leader) or @votes_for(leader) <= 0 }
    invariant if most > 0 and is_tied { rival != leader and @votes_for(rival) == most }

    if count > most {
      leader = value
      most = count
      is_tied = false
    } else if count == most {
      is_tied = true
      spec rival = value
    }
  }

  if is_tied { :split } else { :prevails(leader) }
}

spec fn wins(tally: Tally, value: Text?) -> Bool {
  tally.votes_for(value) > 0 and every other: Text? {
    other == value or tally.votes_for(other) < tally.votes_for(value)
  }
}

pub fn Verdict.is_against(self, value: Text?) -> Bool {
  self is :prevails(normal) and normal != value
}

// ## A role

// The votes on all settings. Hosts are added one at a time, so that a large role's settings are
// never in memory together.
pub type Poll { pub readonly voters: Size = 0, holders: Map<Setting, Holders> = Map() }
  claim @voters > 0 or @holders.is_empty()

// The voters who have a setting, in all and by value.
data Holders { total: Size = 0, counts: Map<Text, Int> = Map() }

pub fn Poll.new() -> Poll {
  claim result.voters == 0
  claim every setting: Setting, value: Text? { result.votes_for(setting, value) == 0 }

  Poll {}
}

pub fn Poll.votes_for(self, setting: Setting, value: Text?) -> Int {
  holders = @holders.get(setting) else return if value is none { @voters } else { 0 }
  text = value else return @voters - holders.total
  holders.counts.get(text) else 0
}

pub fn Poll.add(edit self, view: View) {
  // **Uncertain and silent hosts never vote.**
  claim if not view.may_vote() { identical(self, old self) }

  // Any other host has one vote on every setting, for its own value.
  claim if view.may_vote() {
    @voters == old @voters + 1 and every setting: Setting, value: Text? {
      @votes_for(setting, value)
        == (old self).votes_for(setting, value)
          + if view.settings.get(setting) == value { 1 } else { 0 }
    }
  }

  if not view.may_vote() { return }
  @voters += 1
  for setting, value in view.settings {
    // Until its turn comes, a setting counts this host as lacking it.
    invariant every name: Setting, held: Text? {
      @votes_for(name, held)
        == (old self).votes_for(name, held)
          + if (if _rest.has(name) { none } else { view.settings.get(name) }) == held {
            1
          } else {
            0
          }
    }

    edit holders = @holders.get_or_insert(setting, Holders {})
    holders.total += 1
    holders.counts.get_or_insert(value, 0) += 1
  }
}

pub fn Poll.tally(self, setting: Setting) -> Tally {
  claim every value: Text? { result.votes_for(value) == @votes_for(setting, value) }

  var tally = Tally {}
  if @holders.get(setting) is some(holders) {
    for text, count in holders.counts {
      invariant every held: Text {
        tally.counts.get(held) == if _rest.has(held) { none } else { holders.counts.get(held) }
      }

      tally.counts.put(text, count)
    }
  }

  tally.counts.put(none, @votes_for(setting, none))
  tally
}

// A value prevails if it has more votes than any other.
pub spec fn Poll.prevails(self, setting: Setting, value: Text?) -> Bool {
  @votes_for(setting, value) > 0 and every other: Text? {
    other == value or @votes_for(setting, other) < @votes_for(setting, value)
  }
}

fn Poll.verdict(self, setting: Setting) -> Verdict {
  claim every value: Text? { (result == :prevails(value)) == @prevails(setting, value) }

  @tally(setting).verdict()
}

pub fn Poll.norms(self) -> Norms {
  claim @voters > 0 or result.verdicts.is_empty()
  claim if @voters > 0 {
    every setting: Setting, value: Text? {
      (result.verdict(setting) == :prevails(value)) == @prevails(setting, value)
    }
  }

  var verdicts = Map<Setting, Verdict>()
  for setting, _ in @holders {
    invariant every name: Setting {
      if _rest.has(name) or not @holders.has(name) {
        not verdicts.has(name)
      } else {
        every value: Text? {
          ((verdicts.get(name) else :prevails(none)) == :prevails(value)) == @prevails(name, value)
        }
      }
    }

    verdict = @verdict(setting)
    if verdict is not :prevails(none) { verdicts.put(setting, verdict) }
  }

  Norms { verdicts }
}

// The result of a poll. It leaves out the settings that are normally absent, so that judging a host
// doesn't take longer for each stray setting that the others have.
pub type Norms { pub readonly verdicts: Map<Setting, Verdict> }
  claim every _, verdict in @verdicts { verdict is not :prevails(none) }

pub fn Norms.verdict(self, setting: Setting) -> Verdict {
  @verdicts.get(setting) else :prevails(none)
}

// Returns the settings for which a host is an outlier.
pub fn Norms.deviations(self, view: View) -> Set<Setting> {
  claim every setting: Setting {
    result.has(setting)
      == (view.may_vote()
        and @verdict(setting) is :prevails(normal)
        and normal != view.settings.get(setting))
  }

  var found = Set<Setting>()
  if not view.may_vote() { return found }
  for setting, verdict in @verdicts {
    invariant every name: Setting {
      found.has(name) == (@verdicts.has(name) and not _rest.has(name) and @is_against(view, name))
    }

    if verdict.is_against(view.settings.get(setting)) { found.add(setting) }
  }

  for setting, _ in view.settings {
    invariant every name: Setting {
      found.has(name) == (@is_against(view, name) and (@verdicts.has(name) or not _rest.has(name)))
    }

    if not @verdicts.has(setting) { found.add(setting) }
  }

  found
}

spec fn Norms.is_against(self, view: View, setting: Setting) -> Bool {
  @verdict(setting).is_against(view.settings.get(setting))
}
