// Decides what the answers about a role say. Putting that into words is left to wording.stet.
import ./as_of { AsOf }
import ./cover { Cover }
import ./hidden { Hidden }
import ./onset { Onset }
import ./peers { Peers }
import ./register as saved { Register }
import ./report { Name, Setting }
import ./survey as surveys { Deviation, is_difference, remains, Survey }
import ./view { View }
import ./waived { Item, Waived }
import ./waiver { Hiding }

// A value with its votes, out of all that were cast.
pub data Score { value: Text?, votes: Int, voters: Int }

// A deviation, beside the value that prevails.
pub data Difference { setting: Setting, own: Score, normal: Score }

// Each is one line of an answer, except that a group has another for each of its differences.
pub type Finding =
  | status(host: Name, outline: View)
  | turnout(role: Name, voters: Int, uncertain: Int, silent: Int)
  | abstains(host: Name, outline: View)
  | normal(setting: Setting, winner: Score)
  | split(setting: Setting, tied: List<Text?>, votes: Int, voters: Int)
  | group(hosts: List<Name>, differences: List<Difference>)
  | differs(host: Name, difference: Difference, began: Onset)

// `hidden` gives the lines that end the answer.
pub data Findings { shown: List<Finding>, hidden: Hidden }

pub fn normal(register: Register, role: Name, as_of: AsOf, hiding: Hiding) -> Findings {
  spec all = Peers { register, role, as_of }
  spec waived = Waived { register, role, hiding }
  claim if register.is_valid() { are_right(result.shown, all, waived) }

  // Only a setting that's normally absent or waived is left out.
  claim if register.is_valid() and all.voters() > 0 {
    every setting: Setting {
      all.prevails(setting, none)
        or waived.hides(:verdict(setting))
        or result.shown.any(it => is_verdict_on(it, setting))
    }
  }

  // **All that's hidden is counted,** and nothing else is.
  claim result.hidden.credits_lowest(waived)
  claim if register.is_valid() {
    every item: Item {
      result.hidden.has(item)
        == (waived.hides(item)
          and item is :verdict(setting)
          and all.voters() > 0
          and not all.prevails(setting, none))
    }
  }

  survey = Survey(register, role, as_of)
  cover = Cover(register, role, hiding)
  var hidden = Hidden.new()
  norms = verdicts(register, survey, usual_settings(register, survey), cover, edit hidden)
  Findings { shown: [turnout(register, survey)] + norms, hidden }
}

pub fn drift(register: Register, role: Name, as_of: AsOf, hiding: Hiding) -> Findings {
  spec all = Peers { register, role, as_of }
  spec waived = Waived { register, role, hiding }
  claim if register.is_valid() { are_right(result.shown, all, waived) }

  // No uncertain or silent host is left out, and no split or outlier unless it's waived.
  claim if register.is_valid() {
    every host: Name {
      if all.has(host) and not all.is_voter(host) {
        result.shown.any(it => is_abstention_of(it, host))
      }
    }
  }

  claim if register.is_valid() and all.voters() > 0 {
    every setting: Setting {
      if all.is_split(setting) and not waived.hides(:verdict(setting)) {
        result.shown.any(it => is_verdict_on(it, setting))
      }
    }
  }

  claim if register.is_valid() {
    every host: Name, setting: Setting {
      if remains(host, setting, all, waived) { result.shown.any(it => is_group_with(it, host)) }
    }
  }

  claim result.hidden.credits_lowest(waived)
  claim if register.is_valid() {
    every item: Item {
      is_split = item is :verdict(setting) and all.voters() > 0 and all.is_split(setting)
      result.hidden.has(item) == (waived.hides(item) and (is_split or is_difference(item, all)))
    }
  }

  survey = Survey(register, role, as_of)
  cover = Cover(register, role, hiding)
  var hidden = Hidden.new()
  opening = [turnout(register, survey)] + abstentions(register, survey)
  splits = verdicts(register, survey, split_settings(register, survey), cover, edit hidden)
  outliers = groups(register, survey, cover, edit hidden)
  prove if register.is_valid() { are_right(opening, all, waived) }
  prove if register.is_valid() { are_right(splits, all, waived) }
  prove if register.is_valid() { are_right(outliers, all, waived) }
  Findings { shown: opening + splits + outliers, hidden }
}

pub fn unusual(register: Register, host: Name, as_of: AsOf, hiding: Hiding) -> Findings {
  claim if register.is_valid()
      and (not register.is_certain_at(host, as_of.reports_through)
        or register.silent_last(host, as_of.silence) is not none) {
    result.shown[..] is [:status(named, outline)]
      and named == host
      and register.is_outline_at(outline, host, as_of)
      and result.hidden.counts.is_empty()
  }

  claim every role: Name {
    all = Peers { register, role, as_of }
    waived = Waived { register, role, hiding }
    if register.is_valid() and register.role_at(host, as_of.reports_through) == role {
      are_right(result.shown, all, waived) and every setting: Setting {
        result.shown.any(it => is_difference_in(it, host, setting))
          == remains(host, setting, all, waived)
      }
    }
  }

  claim every role: Name {
    all = Peers { register, role, as_of }
    waived = Waived { register, role, hiding }
    if register.is_valid() and register.role_at(host, as_of.reports_through) == role {
      result.hidden.credits_lowest(waived) and every item: Item {
        result.hidden.has(item)
          == (waived.hides(item) and item.host() == host and is_difference(item, all))
      }
    }
  }

  var hidden = Hidden.new()
  outline = register.outline_at(host, as_of)
  if not outline.may_vote() { return Findings { shown: [:status(host, outline)], hidden } }

  role = outline.role else panic("a host that's certain has a role")
  survey = Survey(register, role, as_of)
  opening: List<Finding> = [:status(host, outline), turnout(register, survey)]
  differences =
    dated_differences(register, survey, host, Cover(register, role, hiding), edit hidden)
  Findings { shown: opening + differences, hidden }
}

// ## Each kind of finding

fn turnout(register: Register, survey: Survey) -> Finding {
  claim result is :turnout(_, _, _, _)
  claim if survey.is_of(register) { is_true(result, survey.peers(register)) }

  uncertain = survey.members.size - survey.poll.voters - survey.silent
  :turnout(survey.role, survey.poll.voters, uncertain, survey.silent)
}

fn abstentions(register: Register, survey: Survey) -> List<Finding> {
  spec all = survey.peers(register)
  claim every finding in result { finding is :abstains(_, _) }
  claim if survey.is_of(register) {
    are_true(result, all) and every host: Name {
      if all.has(host) and not all.is_voter(host) { result.any(it => is_abstention_of(it, host)) }
    }
  }

  var found = List<Finding>()
  for host, outline in survey.members {
    if not outline.may_vote() { found.push(:abstains(host, outline)) }
  }

  found
}

// The settings that aren't normally absent, in order.
fn usual_settings(register: Register, survey: Survey) -> List<Setting> {
  spec all = survey.peers(register)
  claim result.all_distinct(setting => setting)
  claim if survey.is_of(register) {
    every setting: Setting {
      result.has(setting) == (all.voters() > 0 and not all.prevails(setting, none))
    }
  }

  prove every setting: Setting {
    survey.norms.verdicts.has(setting) == (survey.norms.verdict(setting) != :prevails(none))
  }

  survey.norms.verdicts.keys().sorted()
}

// The settings whose votes are split, in order.
fn split_settings(register: Register, survey: Survey) -> List<Setting> {
  spec all = survey.peers(register)
  claim result.all_distinct(setting => setting)
  claim if survey.is_of(register) {
    every setting: Setting {
      result.has(setting) == (all.voters() > 0 and all.is_split(setting))
    }
  }

  tied = survey.norms.verdicts.keys().filter(setting => survey.norms.verdict(setting) is :split)
  prove if survey.is_of(register) and all.voters() > 0 {
    every setting: Setting {
      if all.is_split(setting) { tied.has(setting) }
    }
  } by {
    prove every setting: Setting {
      if survey.norms.verdict(setting) is :prevails(value) { all.prevails(setting, value) }
    }

    prove every setting: Setting {
      if all.is_split(setting) { survey.norms.verdict(setting) is :split }
    }
  }

  tied.sorted()
}

// The verdict on each of the settings, except those that are covered, which are added to `hidden`.
fn verdicts(
  register: Register,
  survey: Survey,
  settings: [Setting],
  cover: Cover,
  edit hidden: Hidden,
) -> List<Finding> {
  proved require settings.all_distinct(setting => setting)
  proved require every item: Item { not hidden.has(item) }

  claim if survey.is_of(register) and (survey.poll.voters > 0 or settings.is_empty()) {
    are_right(result, survey.peers(register), cover.waived)
  }

  claim every setting: Setting {
    result.any(it => is_verdict_on(it, setting))
      == (settings.has(setting) and not cover.waived.hides(:verdict(setting)))
  }

  claim hidden.credits_lowest(cover.waived)
  claim every item: Item {
    hidden.has(item)
      == (item is :verdict(setting) and settings.has(setting) and cover.waived.hides(item))
  }

  var found = List<Finding>()
  for at, setting in settings {
    invariant every item: Item {
      hidden.has(item)
        == (item is :verdict(done) and settings[..at].has(done) and cover.waived.hides(item))
    }

    match cover.of_verdict(setting) {
      some(number) => hidden.add(number, proof_only(:verdict(setting)))
      none => found.push(verdict(register, survey, setting))
    }
  }

  found
}

fn verdict(register: Register, survey: Survey, setting: Setting) -> Finding {
  claim is_verdict_on(result, setting)
  claim if survey.is_of(register) and survey.poll.voters > 0 {
    is_true(result, survey.peers(register))
  }

  if survey.norms.verdict(setting) is :prevails(value) {
    return :normal(setting, score(survey, setting, value))
  }

  tied = survey.poll.tally(setting).leaders()
  :split(setting, tied, survey.poll.votes_for(setting, tied[0]), survey.poll.voters)
}

fn groups(register: Register, survey: Survey, cover: Cover, edit hidden: Hidden) -> List<Finding> {
  proved require every item: Item { not hidden.has(item) or item is :verdict(_) }

  spec all = survey.peers(register)
  claim if register.is_valid() and survey.is_of(register) {
    are_right(result, all, cover.waived) and every host: Name, setting: Setting {
      if remains(host, setting, all, cover.waived) { result.any(it => is_group_with(it, host)) }
    }
  }

  survey.groups(register, cover, edit hidden).map(alike => group(register, survey, alike))
}

fn group(register: Register, survey: Survey, alike: surveys.Group) -> Finding {
  spec all = survey.peers(register)
  claim result is :group(hosts, _) and hosts == alike.hosts
  claim every waived: Waived {
    if survey.is_of(register) and surveys.is_group(alike.deviations, alike.hosts, all, waived) {
      is_true(result, all) and is_sifted(result, all, waived)
    }
  }

  :group(alike.hosts, alike.deviations.map(found => difference(register, survey, found)))
}

fn dated_differences(
  register: Register,
  survey: Survey,
  host: Name,
  cover: Cover,
  edit hidden: Hidden,
) -> List<Finding> {
  proved require every item: Item { not hidden.has(item) }

  spec all = survey.peers(register)
  claim if register.is_valid() and survey.is_of(register) and all.has(host) {
    are_right(result, all, cover.waived) and every setting: Setting {
      result.any(it => is_difference_in(it, host, setting))
        == remains(host, setting, all, cover.waived)
    }
  }

  claim if (old hidden).credits_lowest(cover.waived) { hidden.credits_lowest(cover.waived) }
  claim if register.is_valid() and survey.is_of(register) and all.has(host) {
    every item: Item {
      hidden.has(item)
        == (cover.waived.hides(item) and item.host() == host and is_difference(item, all))
    }
  }

  deviations = survey.remaining(register, host, cover, edit hidden)
  onsets = onset.find(register, host, survey.role, deviations.map(it => it.setting), survey.as_of)
  deviations.map(found => {
    began = onsets.get(found.setting) else panic("the replay ends with the survey's own vote")
    Finding.differs(host, difference(register, survey, found), began)
  })
}

fn difference(register: Register, survey: Survey, found: Deviation) -> Difference {
  spec all = survey.peers(register)
  claim result.setting == found.setting
  claim every host: Name {
    if survey.is_of(register)
        and all.is_outlier(host, found.setting)
        and all.is_vote(host, found.setting, found.value) {
      is_difference_of(result, host, all)
    }
  }

  Deviation { setting, value } = found
  :prevails(usual) = survey.norms.verdict(setting) else panic("a split has no outliers")
  Difference { setting, own: score(survey, setting, value), normal: score(survey, setting, usual) }
}

fn score(survey: Survey, setting: Setting, value: Text?) -> Score {
  Score { value, votes: survey.poll.votes_for(setting, value), voters: survey.poll.voters }
}

// ## What the claims mean

spec fn are_right(findings: [Finding], all: Peers, waived: Waived) -> Bool {
  are_true(findings, all) and every finding in findings { is_sifted(finding, all, waived) }
}

spec fn are_true(findings: [Finding], all: Peers) -> Bool {
  every finding in findings { is_true(finding, all) }
}

// **A waiver never changes a vote,** so this knows nothing of waivers. Nor does it say
// anything of which numbers are missing, or of when a difference began.
spec fn is_true(finding: Finding, all: Peers) -> Bool {
  match finding {
    :status(host, outline) => all.register.is_outline_at(outline, host, all.as_of)
    :turnout(role, voters, uncertain, silent) => role == all.role
      and voters == all.voters()
      and silent == all.silent()
      and voters + uncertain + silent == all.size()
    :abstains(host, outline) => all.has(host)
      and not all.is_voter(host)
      and all.register.is_outline_at(outline, host, all.as_of)
    :normal(setting, winner) =>
      all.prevails(setting, winner.value) and is_score(winner, setting, all)
    :split(setting, tied, votes, voters) =>
      voters == all.voters() and is_tie(tied, votes, setting, all)
    :group(hosts, differences) => not hosts.is_empty()
      and not differences.is_empty()
      and every host in hosts, found in differences { is_difference_of(found, host, all) }
    :differs(host, found, _) => is_difference_of(found, host, all)
  }
}

spec fn is_score(shown: Score, setting: Setting, all: Peers) -> Bool {
  shown.votes == all.votes_for(setting, shown.value) and shown.voters == all.voters()
}

// No value prevails. Each of these has `votes`, and every other has fewer.
spec fn is_tie(tied: [Text?], votes: Int, setting: Setting, all: Peers) -> Bool {
  all.is_split(setting) and tied.all_distinct(value => value) and every value: Text? {
    if tied.has(value) {
      all.votes_for(setting, value) == votes
    } else {
      all.votes_for(setting, value) < votes
    }
  }
}

// **Nobody is accused unfairly, or in a tie.** The host voted, and another value has more votes
// than its own and than any other.
spec fn is_difference_of(found: Difference, host: Name, all: Peers) -> Bool {
  Difference { setting, own, normal: usual } = found
  all.is_vote(host, setting, own.value)
    and all.prevails(setting, usual.value)
    and own.value != usual.value
    and is_score(own, setting, all)
    and is_score(usual, setting, all)
}

// It shows nothing that's waived, and a group has every other difference of each of its hosts.
spec fn is_sifted(finding: Finding, all: Peers, waived: Waived) -> Bool {
  match finding {
    :status(_, _) | :turnout(_, _, _, _) | :abstains(_, _) => true
    :normal(setting, _) | :split(setting, _, _, _) => not waived.hides(:verdict(setting))
    :group(hosts, differences) => every host in hosts, setting: Setting {
      differences.any(found => found.setting == setting) == remains(host, setting, all, waived)
    }
    :differs(host, found, _) => remains(host, found.setting, all, waived)
  }
}

spec fn is_abstention_of(finding: Finding, host: Name) -> Bool {
  finding is :abstains(named, _) and named == host
}

spec fn is_verdict_on(finding: Finding, setting: Setting) -> Bool {
  finding is :normal(named, _) | :split(named, _, _, _) and named == setting
}

spec fn is_group_with(finding: Finding, host: Name) -> Bool {
  finding is :group(hosts, _) and hosts.has(host)
}

spec fn is_difference_in(finding: Finding, host: Name, setting: Setting) -> Bool {
  finding is :differs(named, found, _) and named == host and found.setting == setting
}
