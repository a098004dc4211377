// The answer to the opening question, and an account of what the page simplifies.
import icons { Icon }
import ../parts/crab_trench
import ../parts/words
import ../rules/curve
import ../rules/midden
import ../rules/review
import ../rules/stack

pub view Passage() {
  live finds = midden.trench()
  live depth = @finds.find_where(find => find.sample == :candlenut) else panic("no candlenut")
  live alone = @finds[@depth].alone()
  live in_order = stack.trench_in_order()[@depth]

  <section id="ending" class="ending dark">
    <h2>"So when was that meal?"</h2>
    if crab_trench.is_in_conflict {
      <p class="no-answer">
        "No dates fit the order that the crab left, so that trench gives no answer."
      </p>
    }
    <p class="answer">
      "In the undisturbed trench, very likely in "
      <strong>{words.ranges(@in_order.periods)}</strong>
    </p>
    <p class="reason">
      "The candlenut alone said {words.ranges(@alone.periods)}. If the layers lay undisturbed, they bring that down to {@in_order.year_count()} years, about one generation. The range is as much as the evidence can honestly say."
    </p>
    <h3>"Three things to ask about any date you hear"</h3>
    <ul class="questions">
      <Question icon={icons.chart_spline} title="What is the whole range?">
        "A single year hides the wiggles. The middle of a split range may even fall in an unlikely gap."
      </Question>
      <Question icon={icons.shell} title="Did it come from the sea?">
        "Shells and fish bones look centuries too old until they are corrected for the local water."
      </Question>
      <Question icon={icons.layers} title="Was the ground disturbed?">
        "Burrows, roots, ovens and gardens all move things. People who know the land can often say where."
      </Question>
    </ul>
    <p class="invented">
      "The island, the samples and the curve are invented, and the wiggles are exaggerated. Don’t use this page to date anything real."
    </p>
    <Method/>
  </section>
}

view Question(icon: icons.Drawing, title: Str, children: view()) {
  <li>
    <Icon name={icon}/>
    <h4>{title}</h4>
    <p>children()</p>
  </li>
}

view Method() {
  <details class="method">
    <summary>"How the page works out its dates"</summary>
    <ul>
      <li>
        "A year is possible if the curve there is within three times the uncertainty of the result, counting ± {curve.error} for the curve itself. A conflict means that no possible years fit the order, and that trench then gives no answer. The date at the end of this page is always the undisturbed trench’s, whatever the crab did."
      </li>
      <li>
        "A clashing group is some of the samples in use that can’t be put in their trench order, but could be without any one of them. Every sample that belongs to such a group is marked “In conflict”, and no other is. The words under the trench explain one group, and then name each sample that would end the conflict if it alone were set aside."
      </li>
      <li>
        "The likely periods are the likeliest years that add up to a 95% chance, so about one time in twenty the truth is outside them. In a stack, a likely year is dropped if no likely years of the other layers fit with it, which can bring the chance down as far as {review.least_percent_held.to_fixed(1)}%."
      </li>
      <li>
        "“Round to tens” changes the lists under the first two charts. A period’s first year goes down to a multiple of ten and its last goes up to one, so no likely year is left out. Its chance is then that of all the years in it, and gaps and totals count the years as written. If rounding would close a gap, the two years beside it stay exact, since periods are never merged."
      </li>
      <li>
        "A period, or a span of lengths, reads “100% chance” only if it holds every possible year or length. Otherwise what would round to 100% reads “over 99% chance”, whether or not its years are rounded."
      </li>
      <li>
        "Two layers may share a year. Each hill is scaled to fill its own row, so heights can’t be compared between rows or colors."
      </li>
      <li>
        "A sample is strained if the years left to it suit its result less than 60% as well as its own years do. It is “pushed” if the stray shell moves the average of its years by ten years or more, before any rounding. The figure is the size of that move to the nearest year, with a half going up."
      </li>
      <li>
        "Both questions are answered from all the sets of possible dates that keep the order of the samples in use. A set counts for more the better its years suit the results, and unlikely years count too. In a conflict there are no such sets, so there are no answers. Under strain there are, but they deserve less trust."
      </li>
      <li>
        "The chance of being before a year leaves out that year itself, and goes to the nearest whole percent. It reads “0%” only if no set has the sample earlier, and “100%” only if every set has. Otherwise what would round to those reads “under 1%” or “over 99%”. A sample that’s set aside has no chance."
      </li>
      <li>
        "A length is the higher sample’s year less the deeper one’s, within one set of dates, so it may be 0 but is never negative. The likely lengths are the likeliest ones that add up to a 95% chance, and they’re never merged across an unlikely gap. People may have eaten here before the deepest sample, and after the highest."
      </li>
      <li>
        "Real studies use a separate curve for the ocean and a local correction whose error all the shells share. They also model when a site began and ended. Here, one number stands for the sea, and each shell’s error is its own."
      </li>
    </ul>
  </details>
}
