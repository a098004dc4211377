// How years, chances and measurements are written.
import ../rules/calibration { Measurement }
import ../rules/chances { Chance }
import ../rules/periods { Period }

pub fn years(period: Period) -> Text {
  if period.first == period.last { "{period.first}" } else { "{period.first}–{period.last}" }
}

pub fn lengths(span: Period) -> Text {
  if span.first == span.last {
    span.first.with_noun("year", "years")
  } else {
    "{years(span)} years"
  }
}

// Lists items as in "a, b or c".
pub fn listed(items: [Text], last_joiner: Str) -> Text {
  if items.size <= 1 { return items.join("") }
  "{items[..items.size - 1].join(", ")} {last_joiner} {items[items.size - 1]}"
}

pub fn ranges(periods: [Period]) -> Text {
  "AD {listed(periods.map(period => years(period)), "or")}"
}

pub fn chance(odds: Chance) -> Text {
  claim (result == "100%") == (odds == :certain)
  claim (result == "0%") == (odds == :impossible)

  match odds {
    :impossible => "0%"
    :about(0) => "under 1%"
    :about(100) => "over 99%"
    :about(percent) => "{percent}%"
    :certain => "100%"
  }
}

pub fn reading(measurement: Measurement) -> Text { "{measurement.age} ± {measurement.error}" }

expect years(Period { first: 1300, last: 1310 }) == "1300–1310"
expect years(Period { first: 1300, last: 1300 }) == "1300"
expect lengths(Period { first: 0, last: 1 }) == "0–1 years"

expect [0, 1, 7].map(length => lengths(Period { first: length, last: length })).join(", ")
  == "0 years, 1 year, 7 years"

expect chance(:about(0)) == "under 1%" and chance(:about(1)) == "1%"
expect chance(:about(99)) == "99%" and chance(:about(100)) == "over 99%"
