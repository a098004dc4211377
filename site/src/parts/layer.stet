// One layer of the trench: its soil and sample on the left, and its years on the right.
import icons { Icon }
import ../rules/calibration { Estimate }
import ../rules/midden { Find, Sample }
import ./shapes { Axis }
import ./timeline
import ./words

pub const years = Axis { low: 1200, high: 1500, tick: 50 }

fn icon_of(sample: Sample) -> icons.Drawing {
  match sample {
    :stray | :pearl | :clam => icons.shell
    :coconut => icons.tree_palm
    :candlenut => icons.nut
    :charcoal => icons.flame
  }
}

// With a `combined` estimate, the sample's own is only outlined. `notes` go beside the years, and
// `marks` are laid over the strip.
pub view Layer(
  find: Find,
  combined: Estimate?,
  notes: view() = view() {},
  marks: view() = view() {},
) {
  live alone = find.alone()

  <BareLayer find={find}>
    <div class="summary">
      if combined is some(estimate) {
        <p class="ranges combined"><Ranges estimate={estimate}/></p>
      } else {
        <p class="ranges">"On its own: " <Ranges estimate={@alone}/></p>
      }
      notes()
    </div>
    <div class="years" class.alone={combined is none}>
      <timeline.Strip years={years}>
        if combined is some(estimate) {
          <timeline.Outline estimate={@alone}/>
          <timeline.Hills estimate={estimate}/>
        } else {
          <timeline.Hills estimate={@alone}/>
        }
      </timeline.Strip>
      marks()
    </div>
  </BareLayer>
}

// The soil and its sample, with `children` where the years go.
pub view BareLayer(find: Find, children: view()) {
  <div class="layer layer-{find.sample.name}">
    <div class="soil">
      <span class="token"><Icon name={icon_of(find.sample)}/></span>
      <div>
        <h4>{find.sample.title}</h4>
        <small>
          if find.sample.is_from_sea {
            "Lab {find.lab_age} − {midden.sea_offset.age}"
          } else {
            "Lab {find.lab_age}"
          }
        </small>
      </div>
    </div>
    <div class="dates">children()</div>
  </div>
}

// Each word has a span, so that a line never breaks at the dash inside a period.
view Ranges(estimate: Estimate) {
  for i, word in words.ranges(estimate.periods).words().list() key i {
    if i > 0 { " " }
    <span>{word}</span>
  }
}

// The frame around a list of layers.
pub view Trench(legend: view() = view() { <OrderKeys/> }, children: view()) {
  <div class="trench">
    <div class="trench-edge">
      <span>"Surface"</span>
      <p class="legend">legend()</p>
    </div>
    children()
    <div class="trench-edge">
      <span>"Deepest"</span>
      <timeline.YearLabels years={years}/>
    </div>
  </div>
}

// A sample's own hills are solid, unless they're outlined behind its years in order.
view OrderKeys() {
  <span><Key class="key-alone"/><Key class="key-outline"/>"On its own"</span>
  <span><Key class="key-combined"/>"In layer order"</span>
}

// A little hill for a legend. It's a drawing, as the hills are, so it shows wherever they do.
pub view Key(...svg) {
  <svg viewBox="0 0 12 12" aria-hidden="true" ...><path d="M0,12 C1,-4 11,-4 12,12 Z"/></svg>
}
