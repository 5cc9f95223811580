// When a unit's ready mark counts. A mark records how long the unit's log was, and its design's
// revision. It only counts while both are the same, so it can't cover wiring or supplies that
// weren't checked. Those say nothing of which design it was, so moving a unit to another withdraws
// its mark. proofs/ready.stet shows that this is enough.
import ./logs

// The first two are none if the unit has no mark.
pub fn counts(
  marked_change_count: Int?,
  marked_revision: Int?,
  change_count: Int,
  revision: Int,
) -> Bool {
  is_current = marked_change_count == change_count and marked_revision == revision

  // A full log couldn't take the next change, so nothing would end the mark.
  is_current and change_count < logs.max_changes
}
