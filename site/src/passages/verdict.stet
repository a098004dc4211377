// What the fourth passage says about the crab's trench as a whole.
import ../parts/crab_trench
import ../parts/words
import ../rules/midden { Find }
import ../rules/periods { Period }
import ../rules/review { Row, Standing }

fn finds_that_are(standing: Standing, rows: [Row]) -> List<Find> {
  rows.filter(row => row.standing == standing).map(row => row.find)
}

fn name(find: Find) -> Text { "the {find.sample.title.lower_ascii()}" }

fn names(finds: [Find]) -> Text { words.listed(finds.map(find => name(find)), "and") }

// From the first year that a sample's measurement allows to the last.
fn possible_span(find: Find) -> Period {
  possible = periods.periods_of(find.alone().weights)
  Period { first: possible[0].first, last: possible[possible.size - 1].last }
}

fn conflict_reason(clash: [Find]) -> Text {
  [upper, lower] = clash else return "No choice of years puts {names(clash)} in this order."
  "The lab’s results put {name(lower)} in AD {possible_span(lower).first} at the earliest, yet it lies under {name(upper)}, from AD {possible_span(upper).last} at the latest."
}

fn way_out(rows: [Row]) -> Text {
  choices = rows.filter(row => row.is_way_out).map(row => name(row.find))
  if choices.is_empty() {
    return "Setting aside just one sample wouldn’t end the conflict."
  }

  "Setting aside {words.listed(choices, "or")} would end the conflict."
}

pub view Verdict() {
  live rows = crab_trench.shown_rows
  live strained = finds_that_are(:strained, @rows)

  <figcaption
    class="verdict"
    class.conflict={crab_trench.is_in_conflict}
    class.strain={not @strained.is_empty()}
    role="status"
  >
    if crab_trench.is_in_conflict {
      clash = @rows.filter(row => row.is_in_reason).map(row => row.find)
      <h3>"Conflict: no dates fit this order"</h3>
      <p>"{conflict_reason(clash)} So there is no combined estimate. {way_out(@rows)}"</p>
    } else if not @strained.is_empty() {
      <h3>"The order holds, but only under strain"</h3>
      <p>
        "It squeezes {names(@strained)} into years that suit the lab’s results poorly. A squeezed range can look more exact, but it deserves less trust."
      </p>
    } else if finds_that_are(:fitting, @rows).size < 2 {
      <h3>"There is no order to use"</h3>
      <p>"It takes two samples for one to lie under another. Tick “Use” to bring some back."</p>
    } else {
      <h3>"The layers and the lab agree"</h3>
      <p>"Every sample in use has years that suit both its measurement and its depth."</p>
    }
  </figcaption>
}

expect conflict_reason(midden.trench()[..3])
  == "No choice of years puts the burnt coconut, the pearl shell and the candlenut in this order."
