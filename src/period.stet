// The dates that a command asks about.
import time { Date }

// Both ends are included, and a missing one sets no limit.
pub data Period { first: Date? = none, last: Date? = none }

pub fn Period.has(self, date: Date) -> Bool {
  claim result
    == not ((@first is some(first) and date < first) or (@last is some(last) and date > last))

  (@first is not some(first) or first <= date) and (@last is not some(last) or date <= last)
}

// A line of the register or of the rulings.
pub data DatedLine { line: Int, date: Date }

pub spec fn are_in_order(lines: [DatedLine]) -> Bool {
  every later in 0..lines.size {
    every earlier in 0..later {
      lines[earlier].line < lines[later].line and lines[earlier].date <= lines[later].date
    }
  }
}

// `first` is one of the lines, and those from it down are just the ones that are after the period.
pub spec fn Period.is_cut_at(self, lines: [DatedLine], first: DatedLine?) -> Bool {
  (first is not some(named) or lines.has(named)) and every each in lines {
    (@last is some(last) and each.date > last) == (first is some(top) and top.line <= each.line)
  }
}

pub fn Period.first_after(self, lines: [DatedLine]) -> DatedLine? {
  proved require are_in_order(lines)
  claim @is_cut_at(lines, result)

  last = try @last
  lines.first_where(each => each.date > last)
}
