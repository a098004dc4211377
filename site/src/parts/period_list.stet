// One sample's likely periods in words, with the unlikely gaps between them.
import ../rules/calibration { Estimate }
import ../rules/periods
import ./words

pub view PeriodList(estimate: Estimate) {
  live gaps = periods.gaps_between(estimate.periods)

  <ol class="periods" aria-label="Likely periods">
    for i, period in estimate.periods key i {
      <li class="period">
        <strong>"AD {words.years(period)}"</strong>
        <span>"{words.chance(estimate.percent_in(period))} chance"</span>
      </li>
      if @gaps.get(i) is some(gap) {
        <li class="gap">{gap.length().with_noun("unlikely year", "unlikely years")}</li>
      }
    }
  </ol>
}
