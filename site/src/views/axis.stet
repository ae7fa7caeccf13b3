// The years and months along the top of a timeline.
import ../rules/period { Period, month_of, short_name, year_of }

// Past these, the labels would run into each other.
const max_labeled_months = 48
const max_labeled_years = 10

// Cuts a period into its years, or into runs of years if there are too many to label.
fn years(period: Period) -> List<Period> {
  (first, last) = (year_of(period.first), year_of(period.last))
  step = (last - first + 1).ceil_div(max_labeled_years)
  var found = List<Period>()
  for year in first..=last by step {
    run = Period { first: month_of(year, 1), last: month_of(min(year + step - 1, last), 12) }
    found.push(run.overlap(period) else panic("each of these years is in the period"))
  }

  found
}

pub view Axis(period: Period) {
  <div class="axis" aria-hidden="true">
    <div class="years">
      for run in years(period) key run.first {
        <span style.flex-grow={run.size()}>"{year_of(run.first)}"</span>
      }
    </div>
    if period.size() <= max_labeled_months {
      <div class="months">
        for month in period.first..=period.last {
          <span>
            {short_name(month).first_bytes(if period.size() <= 12 { 3 } else { 1 })}
          </span>
        }
      </div>
    }
  </div>
}
