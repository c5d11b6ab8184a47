// The chart of the shade at every dusk.
import ../rules/calendar { nights_per_year }
import ../rules/survey { Survey }

// The edges of the plot, in a picture that's 320 by 190.
const left = 48.0
const right = 308.0
const top = 10.0
const bottom = 150.0

const most_year_steps = 6

// `earlier` is empty if there's no earlier try.
pub view Chart(current: [Survey], earlier: [Survey]) {
  years = labeled_years(max(current.size, earlier.size))
  nights = first_night_of(years[years.size - 1])

  <svg
    class="chart"
    viewBox="0 0 320 190"
    role="img"
    aria-label="The shade at every dusk, {summary_of(current)}."
  >
    for percent in 0..=100 by 25 {
      <line x1={left} x2={right} y1={y_of(percent)} y2={y_of(percent)}/>
      <text class="percent" x={left - 5.0} y={y_of(percent) + 4.0}>"{percent}%"</text>
    }
    for year in years {
      x = x_of(first_night_of(year), nights)
      <line x1={x} x2={x} y1={top} y2={bottom + 4.0}/>
      <text class="year-number" x={x} y={bottom + 17.0}>"{year}"</text>
    }
    <text class="axis" transform="translate(9 {(top + bottom) / 2.0}) rotate(-90)">"Shaded"</text>
    <text class="axis" x={(left + right) / 2.0} y="185">"Year"</text>
    if not earlier.is_empty() {
      <g class="earlier"><Line surveys={earlier} nights={nights}/></g>
    }
    <g class="current"><Line surveys={current} nights={nights}/></g>
  </svg>
  if not earlier.is_empty() {
    <p class="lines">
      <span class="current">"This try"</span><span class="earlier">"The earlier try"</span>
    </p>
  }
}

// It ends in a dot, which is all that there is to see on the first night.
view Line(surveys: [Survey], nights: Int) {
  last = surveys.size - 1

  <polyline points={points_of(surveys, nights)}/>
  <circle cx={x_of(last, nights)} cy={y_of(surveys[last].shaded_percent)} r="3"/>
}

// Evenly spaced years from the first, the last of which begins no sooner than the last dusk.
fn labeled_years(dusks: Int) -> List<Int> {
  span = max((dusks - 1).ceil_div(nights_per_year), 1)
  step = span.ceil_div(most_year_steps)
  List.filled_by(span.ceil_div(step) + 1, place => 1 + place * step)
}

fn first_night_of(year: Int) -> Int { (year - 1) * nights_per_year }

fn x_of(night: Int, nights: Int) -> F64 { left + (right - left) * F64(night) / F64(nights) }

fn y_of(percent: Int) -> F64 { bottom - (bottom - top) * F64(percent) / 100.0 }

fn points_of(surveys: [Survey], nights: Int) -> Text {
  List
    .filled_by(surveys.size, night => {
      (x, y) = (x_of(night, nights), y_of(surveys[night].shaded_percent))
      "{x.to_fixed(2)},{y.to_fixed(2)}"
    })
    .join(" ")
}

fn summary_of(surveys: [Survey]) -> Text {
  last = Size(surveys.size - 1)
  (at_first, at_last) = (surveys[0].shaded_percent, surveys[last].shaded_percent)
  "from {at_first}% at the first to {at_last}% in {calendar.date_of(last)}"
}

expect labeled_years(1) == [1, 2] and labeled_years(33) == [1, 2, 3, 4, 5]
expect labeled_years(313) == [1, 8, 15, 22, 29, 36, 43]

test "the axis has room for every dusk, and few enough labels to read" (later_dusks: u16) {
  years = labeled_years(Int(later_dusks) + 1)
  expect 2 <= years.size <= 7 and first_night_of(years[years.size - 1]) >= later_dusks
}
