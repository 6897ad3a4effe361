// Counts what waivers have hidden from one answer.
import ./waiver { WaiverNumber }

pub type Hidden { pub readonly counts: Map<WaiverNumber, Int> = Map() }

pub fn Hidden.new() -> Hidden { Hidden {} }

pub fn Hidden.add(edit self, number: WaiverNumber) { @counts.get_or_insert(number, 0) += 1 }
