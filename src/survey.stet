// Compares the hosts that had a role at one time.
import ./as_of { AsOf }
import ./cover { Cover }
import ./hidden { Hidden }
import ./peers { Peers }
import ./register as saved { Register }
import ./report { Name, Setting }
import ./view { View }
import ./vote { Norms, Poll }
import ./waived { Item, Waived }

// A host's unusual value, which is none if it's unusual in lacking the setting.
pub data Deviation { setting: Setting, value: Text? }

// Hosts that have exactly the same remaining deviations. Both lists are in order of name.
pub data Group { deviations: List<Deviation>, hosts: List<Name> }

// `members` has each host's outline, in order of name. `silent` counts those that are certain but
// silent.
pub type Survey {
  pub readonly role: Name,
  pub readonly as_of: AsOf,
  pub readonly members: Map<Name, View>,
  pub readonly silent: Size,
  pub readonly poll: Poll,
  pub readonly norms: Norms,
}

pub fn Survey.new(register: Register, role: Name, as_of: AsOf) -> Survey {
  // **Each host in the role that's certain and not silent votes exactly once,** for what it had at
  // that time.
  claim result.role == role and result.as_of == as_of
  claim if register.is_valid() { result.is_of(register) }

  spec all = Peers { register, role, as_of }
  spec var a_ballot = Map<Setting, Text>()
  var members = Map<Name, View>(), silent: Size = 0, poll = Poll.new()
  listed = register.hosts_ever_in(role)
  for at, host in listed {
    invariant every name, _ in members { listed[..at].has(name) }
    invariant if register.is_valid() {
      (every name: Name {
        members.has(name) == (listed[..at].has(name) and all.has(name))
      }) and (every name, outline in members { register.is_outline_at(outline, name, as_of) })
    }

    invariant if register.is_valid() {
      members.size == listed[..at].count(name => all.has(name))
        and poll.voters == listed[..at].count(name => all.is_voter(name))
        and silent == listed[..at].count(name => all.is_only_silent(name))
    }

    invariant if register.is_valid() {
      every setting: Setting, value: Text? {
        poll.votes_for(setting, value)
          == listed[..at].count(name => all.is_vote(name, setting, value))
      }
    }

    invariant if register.is_valid() and poll.voters > 0 {
      every setting: Setting { poll.votes_for(setting, a_ballot.get(setting)) > 0 }
    }

    member = register.member_at(role, host, as_of) else continue
    members.put(host, member.outline())
    if member.is_certain() and member.is_silent() { silent += 1 }
    poll.add(member)
    spec a_ballot = if member.may_vote() { member.settings } else { a_ballot }
  }

  prove if register.is_valid() { all.are_counted_among(listed) } by {
    peers.any_full_list_will_do(all, listed)
  }

  norms = poll.norms()
  Survey { role, as_of, members, silent, poll, norms }
}

pub spec fn Survey.peers(self, register: Register) -> Peers {
  Peers { register, role: @role, as_of: @as_of }
}

// Its members, votes and verdicts are the ones that the saved reports give.
pub spec fn Survey.is_of(self, register: Register) -> Bool {
  all = @peers(register)
  (every host: Name { @members.has(host) == all.has(host) })
    and (every host, outline in @members { register.is_outline_at(outline, host, @as_of) })
    and @members.size == all.size()
    and @poll.voters == all.voters()
    and @silent == all.silent()
    and (every setting: Setting, value: Text? {
      @poll.votes_for(setting, value) == all.votes_for(setting, value)
    })
    and if @poll.voters == 0 {
      @norms.verdicts.is_empty()
    } else {
      every setting: Setting, value: Text? {
        (@norms.verdict(setting) == :prevails(value)) == all.prevails(setting, value)
      }
        and every setting: Setting {
          any value: Text? { @poll.votes_for(setting, value) > 0 }
        }
    }
}

fn Survey.deviations(self, register: Register, host: Name) -> List<Deviation> {
  claim if register.is_valid() and @is_of(register) and @members.has(host) {
    are_deviations_of(result, host, @peers(register))
  }

  claim result.all_distinct(found => found.setting)

  member = register.view_at(host, @as_of)
  found = @norms.deviations(member)
  prove if register.is_valid() and @is_of(register) and @members.has(host) {
    every setting: Setting {
      found.has(setting) == @peers(register).is_outlier(host, setting)
    }
  } by {
    outliers_agree(self, register, host, member)
  }

  found.keys().sorted().map(setting => Deviation { setting, value: member.settings.get(setting) })
}

// They're the settings for which the host is an outlier, each with the value that it has.
spec fn are_deviations_of(deviations: [Deviation], host: Name, all: Peers) -> Bool {
  (every found in deviations {
    all.is_outlier(host, found.setting) and all.is_vote(host, found.setting, found.value)
  })
    and every setting: Setting {
      if all.is_outlier(host, setting) { deviations.any(found => found.setting == setting) }
    }
}

proof fn outliers_agree(survey: Survey, register: Register, host: Name, member: View) {
  require register.is_valid() and survey.is_of(register) and survey.members.has(host)
  require register.is_view_at(member, host, survey.as_of)

  claim every setting: Setting {
    survey.peers(register).is_outlier(host, setting)
      == (member.may_vote()
        and survey.norms.verdict(setting).is_against(member.settings.get(setting)))
  }

  saved.members_are_listed(register, host, survey.role, survey.as_of.reports_through)
  prove if member.may_vote() {
    survey.peers(register).is_voter(host) and survey.poll.voters > 0
  }
}

// The host's deviations that no waiver covers. The others are added to `hidden`.
pub fn Survey.remaining(
  self,
  register: Register,
  host: Name,
  cover: Cover,
  edit hidden: Hidden,
) -> List<Deviation> {
  proved require every item: Item { not (hidden.has(item) and item.host() == host) }

  spec all = @peers(register)
  spec is_sound = register.is_valid() and @is_of(register) and @members.has(host)
  claim if is_sound { are_remaining_of(result, host, all, cover.waived) }
  claim if (old hidden).credits_lowest(cover.waived) { hidden.credits_lowest(cover.waived) }
  claim every item: Item {
    item.host() == host or hidden.has(item) == (old hidden).has(item)
  }

  claim if is_sound {
    every item: Item {
      if item.host() == host {
        hidden.has(item) == (is_difference(item, all) and cover.waived.hides(item))
      }
    }
  }

  var shown = List<Deviation>()
  deviations = @deviations(register, host)
  for at, found in deviations {
    invariant every it: Deviation {
      shown.has(it)
        == (deviations[..at].has(it)
          and not cover.waived.hides(:difference(host, it.setting, it.value)))
    }

    invariant if (old hidden).credits_lowest(cover.waived) { hidden.credits_lowest(cover.waived) }
    invariant every item: Item {
      hidden.has(item)
        == if item is :difference(named, setting, value) and named == host {
          cover.waived.hides(item)
            and any it in deviations[..at] { it.setting == setting and it.value == value }
        } else {
          (old hidden).has(item)
        }
    }

    match cover.of_difference(host, found.setting, found.value) {
      some(number) => hidden.add(number, proof_only(:difference(host, found.setting, found.value)))
      none => shown.push(found)
    }
  }

  shown
}

pub spec fn is_difference(item: Item, all: Peers) -> Bool {
  item is :difference(host, setting, value)
    and all.is_outlier(host, setting)
    and all.is_vote(host, setting, value)
}

// The host is an outlier on this setting, and no waiver covers the value that it has.
pub spec fn remains(host: Name, setting: Setting, all: Peers, waived: Waived) -> Bool {
  all.is_outlier(host, setting)
    and not waived.hides(
      :difference(host, setting, all.register.value_at(host, all.as_of.reports_through, setting))
    )
}

pub spec fn are_remaining_of(
  deviations: [Deviation],
  host: Name,
  all: Peers,
  waived: Waived,
) -> Bool {
  (every found in deviations {
    remains(host, found.setting, all, waived) and all.is_vote(host, found.setting, found.value)
  })
    and every setting: Setting {
      if remains(host, setting, all, waived) { deviations.any(found => found.setting == setting) }
    }
}

// The largest group comes first.
pub fn Survey.groups(self, register: Register, cover: Cover, edit hidden: Hidden) -> List<Group> {
  proved require every item: Item { not hidden.has(item) or item is :verdict(_) }

  spec all = @peers(register)
  spec is_sound = register.is_valid() and @is_of(register)
  claim if is_sound {
    every group in result { is_group(group.deviations, group.hosts, all, cover.waived) }
  }

  claim if is_sound {
    every host: Name, setting: Setting {
      if remains(host, setting, all, cover.waived) { result.any(group => group.hosts.has(host)) }
    }
  }

  claim result.all_distinct(group => group.deviations)
  claim if (old hidden).credits_lowest(cover.waived) { hidden.credits_lowest(cover.waived) }
  claim if is_sound {
    every item: Item {
      hidden.has(item)
        == ((old hidden).has(item) or (is_difference(item, all) and cover.waived.hides(item)))
    }
  }

  var alike = Map<List<Deviation>, List<Name>>()
  for host, _ in @members {
    invariant if is_sound {
      every deviations, hosts in alike { is_group(deviations, hosts, all, cover.waived) }
    }

    invariant if is_sound {
      every name: Name, setting: Setting {
        if remains(name, setting, all, cover.waived) and not _rest.has(name) {
          any _, hosts in alike { hosts.has(name) }
        }
      }
    }

    invariant every item: Item {
      if item.host() is some(name) and @members.has(name) and not _rest.has(name) {
        not is_sound or hidden.has(item) == (is_difference(item, all) and cover.waived.hides(item))
      } else {
        hidden.has(item) == (old hidden).has(item)
      }
    }

    deviations = @remaining(register, host, cover, edit hidden)
    if not deviations.is_empty() { alike.get_or_insert(deviations, []).push(host) }
  }

  var groups = alike.map((deviations, hosts) => Group { deviations, hosts })
  groups.sort_by_int(group => -group.hosts.size)
  groups
}

pub spec fn is_group(deviations: [Deviation], hosts: [Name], all: Peers, waived: Waived) -> Bool {
  not deviations.is_empty()
    and not hosts.is_empty()
    and every host in hosts { are_remaining_of(deviations, host, all, waived) }
}
