// The third passage, in which the order of the layers trims every sample's years.
import ../parts/layer { Layer, Trench }
import ../parts/scrolling
import ../rules/calibration { Estimate }
import ../rules/midden
import ../rules/stack
import ./guesses

const finds = midden.trench()

var is_ordered = false

live alone = finds.map(find => find.alone())
live combined = stack.trench_in_order()

fn set_ordered(is_ordered: Bool) {
  @is_ordered = is_ordered
  scrolling.stay_in_place("#layers .controls")
}

fn year_count(estimates: [Estimate]) -> Int { estimates.sum(estimate => estimate.year_count()) }

fn period_count(estimates: [Estimate]) -> Int { estimates.sum(estimate => estimate.periods.size) }

pub view Passage() {
  <section id="layers" class="passage">
    <div class="story">
      <h2><small>"3 · The layers"</small>"What lies deeper came first"</h2>
      <p>
        "A midden grows upward, one meal on top of another. So the trench knows something that the lab doesn’t: a deeper sample can’t be younger than one above it. Here is our candlenut, with two samples over it and two under it."
      </p>
      <p class="prompt">"Use the order, and watch which hills survive."</p>
    </div>
    <div class="controls">
      <div class="choices" role="group" aria-label="How to date the samples">
        <button aria-pressed={not @is_ordered} on.click={set_ordered(false)}>
          "Each on its own"
        </button>
        <button aria-pressed={@is_ordered} on.click={set_ordered(true)}>
          "Use the layer order"
        </button>
      </div>
      <guesses.Controls/>
    </div>
    <figure>
      <Trench>
        <ul class="layers" aria-label="Layers, from the top down">
          for depth, find in finds {
            <li>
              <Layer find={find} combined={if @is_ordered { @combined[depth] } else { none }}>
                view marks() { <guesses.Marks depth={depth}/> }
              </Layer>
            </li>
          }
        </ul>
      </Trench>
      <Caption/>
    </figure>
  </section>
}

view Caption() {
  <figcaption role="status">
    if @is_ordered {
      <h3>"In order: {period_count(@combined)} periods, {year_count(@combined)} likely years"</h3>
      <p>
        "That’s down from {year_count(@alone)}, with no new measurement. The dashed hills suited the lab’s results, but would nearly always put a younger meal under an older one."
      </p>
    } else {
      <h3>"On their own: {period_count(@alone)} periods, {year_count(@alone)} likely years"</h3>
      <p>
        "All five samples fall on the same wiggle, so each has more than one answer. Shells have had the sea’s {midden.sea_offset.age} years taken off."
      </p>
    }
  </figcaption>
}
