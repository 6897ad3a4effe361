// Counts what waivers have hidden from one answer.
import ./waived { Item, Waived }
import ./waiver { WaiverNumber }

pub type Hidden {
  pub readonly counts: Map<WaiverNumber, Int> = Map(),
  entries: ProofOnly<List<Entry>> = proof_only([]),
}
  // **Each thing that's hidden counts once,** and a waiver that hid nothing has no count.
  claim @entries.all_distinct(entry => entry.item)
  claim every number: WaiverNumber {
    (@counts.get(number) else 0) == @entries.count(entry => entry.number == number)
  }
  claim every _, count in @counts { count > 0 }

spec data Entry { item: Item, number: WaiverNumber }

pub fn Hidden.new() -> Hidden {
  claim result.counts.is_empty() and every item: Item { not result.has(item) }
  claim every waived: Waived { result.credits_lowest(waived) }

  Hidden {}
}

pub fn Hidden.add(edit self, number: WaiverNumber, item: ProofOnly<Item>) {
  proved require not @has(item)

  claim every other: Item { @has(other) == (other == item or (old self).has(other)) }
  claim every waived: Waived {
    if (old self).credits_lowest(waived) and waived.is_lowest(number, item) {
      @credits_lowest(waived)
    }
  }

  @counts.get_or_insert(number, 0) += 1
  @entries = proof_only(@entries + [Entry { item, number }])
}

pub spec fn Hidden.has(self, item: Item) -> Bool {
  any entry in @entries { entry.item == item }
}

// Each thing is counted for the lowest waiver that covers it.
pub spec fn Hidden.credits_lowest(self, waived: Waived) -> Bool {
  every entry in @entries { waived.is_lowest(entry.number, entry.item) }
}
