// An estimate's likely periods in words, with the unlikely gaps between them.
import ../rules/calibration { Estimate }
import ../rules/periods
import ./words

// What an estimate's years count.
pub table Scale | label: Str {
  calendar      | "Likely periods"
  length        | "Likely lengths"
}

pub view PeriodList(estimate: Estimate, scale: Scale = :calendar) {
  live gaps = periods.gaps_between(estimate.periods)

  <ol class="periods" aria-label={scale.label}>
    for i, period in estimate.periods key i {
      <li class="period">
        <strong>
          match scale {
            :calendar => "AD {words.years(period)}"
            :length => "{words.lengths(period)}"
          }
        </strong>
        <span>"{words.chance(estimate.chance_in(period))} chance"</span>
      </li>
      if @gaps.get(i) is some(gap) {
        <li class="gap">{gap.length().with_noun("unlikely year", "unlikely years")}</li>
      }
    }
  </ol>
}
