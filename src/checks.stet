// Which tenders' last checks succeeded. The portals' tasks record that, for the one that writes the
// lists.

pub shared port Checks = Outcomes { record, confirmed }

pub data Outcomes { succeeded: Set<Text> }

// Returns whether the outcome differs from the one before.
pub fn Outcomes.record(edit self, tender: Str, is_success: Bool) -> Bool {
  if is_success { @succeeded.add(tender) } else { @succeeded.swap_remove(tender) }
}

pub fn Outcomes.confirmed(self) -> Set<Text> { @succeeded }
