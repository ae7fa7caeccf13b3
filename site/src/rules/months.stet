// Sets of months, and the subtraction that the whole board rests on.
import ./period { Month, Period }

// The periods are in order, with at least a month between each two. So a set is always written in
// as few periods as it can be.
pub type Months { pub readonly periods: List<Period> }
  claim are_apart(@periods)

spec fn are_apart(periods: [Period]) -> Bool {
  every later in 0..periods.size {
    every earlier in 0..later { periods[earlier].last + 1 < periods[later].first }
  }
}

pub fn Months.of(period: Period?) -> Months {
  claim every month: Month {
    result.has(month) == (period is some(all) and all.has(month))
  }

  Months { periods: if period is some(all) { [all] } else { [] } }
}

pub fn Months.has(self, month: Int) -> Bool { @periods.any(period => period.has(month)) }

pub fn Months.is_empty(self) -> Bool {
  claim result == every month: Month { not @has(month) }

  prove if @periods.first() is some(period) { @has(period.first) }
  @periods.is_empty()
}

pub fn Months.count(self) -> Int { @periods.sum(period => period.size()) }

pub fn Months.without(self, cut: Period) -> Months {
  claim every month: Month { result.has(month) == (@has(month) and not cut.has(month)) }

  var kept = List<Period>()
  for period in @periods {
    if period.first < cut.first {
      kept.push(Period { first: period.first, last: min(period.last, cut.first - 1) })
    }

    if cut.last < period.last {
      kept.push(Period { first: max(period.first, cut.last + 1), last: period.last })
    }
  }

  Months { periods: kept }
}

pub fn Months.minus(take self, other: Months) -> Months {
  claim every month: Month {
    result.has(month) == (old @has(month) and not other.has(month))
  }

  var left = self
  for cut in other.periods { left = left.without(cut) }

  left
}

pub fn Months.within(self, limit: Period) -> Months {
  claim every month: Month { result.has(month) == (@has(month) and limit.has(month)) }

  @minus(@without(limit))
}

pub fn Months.overlaps(self, other: Months) -> Bool {
  claim result == any month: Month { @has(month) and other.has(month) }

  not @minus(@minus(other)).is_empty()
}

pub fn Months.text(self) -> Text { @periods.map(period => period.text()).join(", ") }
