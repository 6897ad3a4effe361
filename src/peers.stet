// What the vote in a role should be, for claims. It's defined from the saved reports of every host.
import ./as_of { AsOf }
import ./register as saved { Register }
import ./report { Name, Setting }

// The hosts that had a role at one time.
pub spec data Peers { register: Register, role: Name, as_of: AsOf }

pub spec fn Peers.has(self, host: Name) -> Bool {
  @register.role_at(host, @as_of.reports_through) == @role
}

pub spec fn Peers.is_voter(self, host: Name) -> Bool {
  @has(host)
    and @register.is_certain_at(host, @as_of.reports_through)
    and @register.silent_last(host, @as_of.silence) is none
}

// A host that's both uncertain and silent counts only as uncertain.
pub spec fn Peers.is_only_silent(self, host: Name) -> Bool {
  @has(host)
    and @register.is_certain_at(host, @as_of.reports_through)
    and @register.silent_last(host, @as_of.silence) is not none
}

pub spec fn Peers.is_vote(self, host: Name, setting: Setting, value: Text?) -> Bool {
  @is_voter(host) and @register.value_at(host, @as_of.reports_through, setting) == value
}

pub spec fn Peers.size(self) -> Int { @register.all_hosts().count(host => @has(host)) }

pub spec fn Peers.voters(self) -> Int { @register.all_hosts().count(host => @is_voter(host)) }

pub spec fn Peers.silent(self) -> Int { @register.all_hosts().count(host => @is_only_silent(host)) }

pub spec fn Peers.votes_for(self, setting: Setting, value: Text?) -> Int {
  @register.all_hosts().count(host => @is_vote(host, setting, value))
}

// A value prevails if it has more votes than any other.
pub spec fn Peers.prevails(self, setting: Setting, value: Text?) -> Bool {
  @votes_for(setting, value) > 0 and every other: Text? {
    other == value or @votes_for(setting, other) < @votes_for(setting, value)
  }
}

pub spec fn Peers.is_split(self, setting: Setting) -> Bool {
  every value: Text? { not @prevails(setting, value) }
}

pub spec fn Peers.is_outlier(self, host: Name, setting: Setting) -> Bool {
  @is_voter(host) and any normal: Text? {
    @prevails(setting, normal) and not @is_vote(host, setting, normal)
  }
}

// ## Counting just the hosts that are listed under the role

pub spec fn Peers.are_counted_among(self, listed: [Name]) -> Bool {
  (every host: Name {
    if @has(host) { listed.has(host) }
  })
    and listed.count(host => @has(host)) == @size()
    and listed.count(host => @is_voter(host)) == @voters()
    and listed.count(host => @is_only_silent(host)) == @silent()
    and every setting: Setting, value: Text? {
      listed.count(host => @is_vote(host, setting, value)) == @votes_for(setting, value)
    }
}

pub proof fn any_full_list_will_do(peers: Peers, listed: [Name]) {
  require peers.register.is_valid() and listed.all_distinct(host => host)
  require every host: Name {
    listed.has(host) == peers.register.was_ever_in(host, peers.role)
  }

  claim peers.are_counted_among(listed)

  everyone = peers.register.all_hosts()
  prove every host: Name {
    if peers.has(host) { listed.has(host) and everyone.has(host) }
  } by {
    saved.members_are_listed(peers.register, host, peers.role, peers.as_of.reports_through)
  }

  same_count(listed, everyone, host => peers.has(host))
  same_count(listed, everyone, host => peers.is_voter(host))
  same_count(listed, everyone, host => peers.is_only_silent(host))
  prove every setting: Setting, value: Text? {
    listed.count(host => peers.is_vote(host, setting, value)) == peers.votes_for(setting, value)
  } by {
    same_count(listed, everyone, host => peers.is_vote(host, setting, value))
  }
}

proof fn same_count(a: [Name], b: [Name], counts: fn(Name) -> Bool) {
  require a.all_distinct(host => host) and b.all_distinct(host => host)
  require every host in a {
    if counts(host) { b.has(host) }
  }

  require every host in b {
    if counts(host) { a.has(host) }
  }

  decreases a.size

  claim a.count(counts) == b.count(counts)

  last = a.last() else return
  if counts(last) and b.find(last) is some(at) {
    same_count(a[..a.size - 1], b.without(at), counts)
  } else {
    same_count(a[..a.size - 1], b, counts)
  }
}
