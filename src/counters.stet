// Turns one of the kernel's running totals into the work that's new since the last sample.
//
// When a parent collects a dead child, Linux adds the child's totals to the parent's. What was
// already counted under the child is then a *duplicate*, which is taken off the parent's next gain.
// The rest, such as a child that was too brief to be sampled, counts as the parent's work.
import ./usage { Amount }

pub type Counter {
  highest: Amount = 0,
  new_duplicates: Amount = 0,
  // A parent may be read just before it collects a child, so a duplicate waits for one more sample.
  // It can't wait for ever, since a parent with SA_NOCLDWAIT never gets its children's totals.
  old_duplicates: Amount = 0,
  // How far the kernel's rounding can hold the total back. That much of a duplicate never expires.
  rounding: Amount,
}

pub fn Counter.new(rounding: Amount = 0) -> Counter { Counter { rounding } }

// How much of this total has been counted, under this process or its dead children.
pub fn Counter.counted(self) -> Amount { @highest + @new_duplicates + @old_duplicates }

pub fn Counter.expect_duplicate(edit self, amount: Amount) { @new_duplicates += amount }

// Moves the duplicates that `total` doesn't show to a counter whose own total has risen enough.
pub fn Counter.pass_duplicates(edit self, total: Amount, edit heir: Counter, heirs_total: Amount) {
  claim @counted() + heir.counted() == old (@counted() + heir.counted())

  missing = @counted() - max(total, @highest)
  moved = max(min(missing, heirs_total - heir.counted()), 0)
  old_moved = min(moved, @old_duplicates)
  @old_duplicates -= old_moved
  @new_duplicates -= moved - old_moved
  heir.expect_duplicate(moved)
}

// Returns the new work. A total that falls, as when a thread exits, adds none.
pub fn Counter.advance(edit self, total: Amount) -> Amount {
  claim result == max(total - old (@highest + @new_duplicates + @old_duplicates), 0)
  claim @highest == max(old @highest, total)

  gain = max(total - @highest, 0)
  old_paid = min(gain, @old_duplicates)
  new_paid = min(gain - old_paid, @new_duplicates)
  @highest += gain
  @old_duplicates = min(@old_duplicates - old_paid, @rounding) + @new_duplicates - new_paid
  @new_duplicates = 0
  gain - old_paid - new_paid
}
