// Compares the hosts that had a role at one time.
import ./peers { Peers }
import ./register { Register }
import ./report { Name, Setting }
import ./view { View }
import ./vote { Norms, Poll }

// A host's unusual value, which is none if it's unusual in lacking the setting.
pub data Deviation { setting: Setting, value: Text? }

// Hosts that have exactly the same deviations. Both lists are in order of name.
pub data Group { deviations: List<Deviation>, hosts: List<Name> }

// `members` has each host's outline, in order of name.
pub type Survey {
  pub readonly role: Name,
  pub readonly time: Moment,
  pub readonly members: Map<Name, View>,
  pub readonly poll: Poll,
  pub readonly norms: Norms,
}

pub fn Survey.new(register: Register, role: Name, time: Moment) -> Survey {
  // **Each host that's certain in the role votes exactly once,** for what it had at that time.
  claim result.role == role and result.time == time
  claim if register.is_valid() { result.is_of(register) }

  spec all = Peers { register, role, time }
  var members = Map<Name, View>(), poll = Poll.new()
  listed = register.hosts_ever_in(role)
  for at, host in listed {
    invariant every name, _ in members { listed[..at].has(name) }
    invariant if register.is_valid() {
      (every name: Name {
        members.has(name) == (listed[..at].has(name) and all.has(name))
      }) and (every name, outline in members { register.is_outline_at(outline, name, time) })
    }

    invariant if register.is_valid() {
      members.size == listed[..at].count(name => all.has(name))
        and poll.voters == listed[..at].count(name => all.is_voter(name))
    }

    invariant if register.is_valid() {
      every setting: Setting, value: Text? {
        poll.votes_for(setting, value)
          == listed[..at].count(name => all.is_vote(name, setting, value))
      }
    }

    outline = register.outline_at(host, time)
    if outline.role != role { continue }
    members.put(host, outline)
    poll.add(register.view_at(host, time))
  }

  prove if register.is_valid() { all.are_counted_among(listed) } by {
    peers.any_full_list_will_do(all, listed)
  }

  norms = poll.norms()
  Survey { role, time, members, poll, norms }
}

// Its members, votes and verdicts are the ones that the saved reports give.
pub spec fn Survey.is_of(self, register: Register) -> Bool {
  all = Peers { register, role: @role, time: @time }
  (every host: Name { @members.has(host) == all.has(host) })
    and (every host, outline in @members { register.is_outline_at(outline, host, @time) })
    and @members.size == all.size()
    and @poll.voters == all.voters()
    and (every setting: Setting, value: Text? {
      @poll.votes_for(setting, value) == all.votes_for(setting, value)
    })
    and if @poll.voters == 0 {
      @norms.verdicts.is_empty()
    } else {
      every setting: Setting, value: Text? {
        (@norms.verdict(setting) == :prevails(value)) == @poll.prevails(setting, value)
      }
    }
}

pub fn Survey.deviations(self, member: View) -> List<Deviation> {
  settings = @norms.deviations(member).keys().sorted()
  settings.map(setting => Deviation { setting, value: member.settings.get(setting) })
}

// The largest group comes first.
pub fn Survey.groups(self, register: Register) -> List<Group> {
  var alike = Map<List<Deviation>, List<Name>>()
  for host, _ in @members {
    deviations = @deviations(register.view_at(host, @time))
    if not deviations.is_empty() { alike.get_or_insert(deviations, []).push(host) }
  }

  var groups = alike.map((deviations, hosts) => Group { deviations, hosts })
  groups.sort_by_int(group => -group.hosts.size)
  groups
}
