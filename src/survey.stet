// Compares the hosts that had a role at one time.
import ./register { Register }
import ./report { Name, Setting }
import ./view { View }
import ./vote { Norms, Poll }

// A host's unusual value, which is none if it's unusual in lacking the setting.
pub data Deviation { setting: Setting, value: Text? }

// Hosts that have exactly the same deviations. Both lists are in order of name.
pub data Group { deviations: List<Deviation>, hosts: List<Name> }

// `members` has each host's outline, in order of name.
pub type Survey {
  pub readonly role: Name,
  pub readonly time: Moment,
  pub readonly members: Map<Name, View>,
  pub readonly poll: Poll,
  pub readonly norms: Norms,
}

pub fn Survey.new(register: Register, role: Name, time: Moment) -> Survey {
  var members = Map<Name, View>(), poll = Poll.new()
  for host in register.hosts_ever_in(role) {
    outline = register.outline_at(host, time)
    if outline.role != role { continue }
    members.put(host, outline)
    poll.add(register.view_at(host, time))
  }

  norms = poll.norms()
  Survey { role, time, members, poll, norms }
}

pub fn Survey.deviations(self, member: View) -> List<Deviation> {
  settings = @norms.deviations(member).keys().sorted()
  settings.map(setting => Deviation { setting, value: member.settings.get(setting) })
}

// The largest group comes first.
pub fn Survey.groups(self, register: Register) -> List<Group> {
  var alike = Map<List<Deviation>, List<Name>>()
  for host, _ in @members {
    deviations = @deviations(register.view_at(host, @time))
    if not deviations.is_empty() { alike.get_or_insert(deviations, []).push(host) }
  }

  var groups = alike.map((deviations, hosts) => Group { deviations, hosts })
  groups.sort_by_int(group => -group.hosts.size)
  groups
}
