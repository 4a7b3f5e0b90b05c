// The dates that a command asks about.
import time { Date }

// Both ends are included, and a missing one sets no limit.
pub data Period { first: Date? = none, last: Date? = none }

pub fn Period.has(self, date: Date) -> Bool {
  claim result
    == not ((@first is some(first) and date < first) or (@last is some(last) and date > last))

  (@first is not some(first) or first <= date) and (@last is not some(last) or date <= last)
}
