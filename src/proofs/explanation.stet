// The terms and lemmas for the claims about an explanation's sums, and the lines that cancel.
part of explanation

// Earning more by the new formula raises its balance, and losing more lowers it.
spec fn gain(line: Line) -> Int {
  (line.by_new - line.by_old) * if line.reason is :lost_to_cap | :expired(_) { -1 } else { 1 }
}

spec fn sum_of(lines: [Line]) -> Int { lines.sum(line => gain(line)) }

// Says that the lines add up to the difference, with at most a minute of rounding for each period.
pub spec fn Explanation.accounts_for(self, difference: Int, period_count: Int) -> Bool {
  @in_all == difference
    and sum_of(@lines) + @rounding == difference
    and -period_count <= @rounding <= period_count
}

// Says that this month closed on equal balances, and that no later one did.
spec fn is_last_agreement(months: [Month], agreed: Int) -> Bool {
  every at, month in months {
    if at >= agreed {
      (month.figures.by_old.remaining == month.figures.by_new.remaining) == (at == agreed)
    }
  }
}

spec fn share_of(category: Category, lines: [Line]) -> Int {
  lines.sum(line => if category_of(line.reason) == category { gain(line) } else { 0 })
}

// Each line counts under exactly one category.
proof fn categories_cover(lines: [Line]) {
  claim sum_of(lines)
    == share_of(:leave, lines)
      + share_of(:hours, lines)
      + share_of(:seniority, lines)
      + share_of(:cap, lines)
      + share_of(:expiry, lines)
}

spec fn cancel(one: Line, other: Line) -> Bool {
  category_of(one.reason) == category_of(other.reason) and gain(one) == -gain(other)
}

spec fn has_opposite(line: Line, lines: [Line]) -> Bool {
  any other in lines { cancel(line, other) }
}

spec fn none_cancel(lines: [Line]) -> Bool {
  every one in lines {
    every other in lines { not cancel(one, other) }
  }
}

// Says that each slot has its line, or is empty since the line has an opposite, and that none of
// the lines that are left cancel.
spec fn are_uncanceled_of(shown: [Line?], lines: [Line]) -> Bool {
  are_in_place = every at, slot in shown {
    at < lines.size and (slot == lines[at] or (slot is none and has_opposite(lines[at], lines)))
  }

  are_in_place and every a in shown {
    every b in shown {
      not (a is some(one) and b is some(other) and cancel(one, other))
    }
  }
}

// Says that `unpaired` has the position of each line that's shown, once, and no other.
spec fn is_index_of(unpaired: Map<(Category, Int), List<Size>>, shown: [Line?]) -> Bool {
  has_each = every at, slot in shown {
    if slot is some(line) {
      unpaired.get((category_of(line.reason), gain(line))) is some(positions) and positions.has(at)
    }
  }

  has_no_other = every key, positions in unpaired {
    every at in positions {
      at < shown.size
        and shown[at] is some(line)
        and category_of(line.reason) == key.0
        and gain(line) == key.1
    }
  }

  is_in_order = every _, positions in unpaired {
    every j in 0..positions.size {
      every i in 0..j { positions[i] < positions[j] }
    }
  }

  has_each and has_no_other and is_in_order
}

spec fn shown_share(category: Category, shown: [Line?]) -> Int {
  shown.sum(slot => if slot is some(line) and category_of(line.reason) == category {
    gain(line)
  } else {
    0
  })
}

proof fn gaps_add_nothing(category: Category, shown: [Line?]) {
  claim share_of(category, shown.filter_map(slot => slot)) == shown_share(category, shown)

  if shown.size > 0 { gaps_add_nothing(category, shown[..shown.size - 1]) }
}
