// Saves waivers and their withdrawals. None is ever removed.
part of register

pub table WaiverRefusal | word: Str {
  empty_period          | "bad-question"  // Its `until` isn't after its start.
  unknown_role          | "unknown-role"
  unknown_waiver        | "unknown-waiver"
}

pub fn Register.add_waiver(edit self, terms: Terms, made: Act) -> WaiverNumber {
  claim identical(self, Register { ..old self, waivers: @waivers })
  claim if succeeds {
    @saved_waiver(result) == Waiver { terms, made } and (old self).saved_waiver(result) is none
  }

  added = Waiver { terms, made }
  if terms.until is some(until) and until <= added.start() { fail WaiverRefusal.empty_period }
  if not @has_role(terms.role) { fail WaiverRefusal.unknown_role }

  number: WaiverNumber = @waivers.size() + 1
  @waivers.insert(number, added)
  number
}

pub fn Register.withdraw_waiver(edit self, number: WaiverNumber, withdrawn: Act) {
  claim identical(self, Register { ..old self, waivers: @waivers })
  claim if succeeds {
    @saved_waiver(number) is some(saved) and saved.state(:now(withdrawn.time)) is :ended
  }

  found = @waivers.get(number) else fail WaiverRefusal.unknown_waiver
  if found.state(:now(withdrawn.time)) is not :ended {
    @waivers.put(number, Waiver { ..found, withdrawn })
  }
}

// Every waiver that was ever made for the role, in number order.
pub fn Register.waivers_for(self, role: Name) -> List<(WaiverNumber, Waiver)> {
  claim every (number, saved) in result {
    identical(@saved_waiver(number), some(saved)) and saved.terms.role == role
  }

  claim every number: WaiverNumber {
    if @saved_waiver(number)?.terms.role == role { result.any(it => it.0 == number) }
  }

  @waivers.all_with_key(it => it.role, role).to_list()
}

pub spec fn Register.saved_waiver(self, number: WaiverNumber) -> Waiver? { @waivers.row(number) }
