// The area of a chart in which a measurement's band is dragged up and down.
import ./shapes { Axis }

// How near the band, in pixels, a press takes hold of it. It's half the height of `.handle`.
const reach = 22.0

// `slack` is how far from the pointer the band was when it was picked up, so that it doesn't jump.
data Grip { pointer: Int, slack: F64, age_before: Int }

pub view DragField(ages: Axis, age: Int, children: view(), on.drag: Int) {
  var grip: Grip? = none

  fn press(event: PointerEvent) {
    if event.button != 0 or @grip is not none { return }
    distance = F64(age) - age_under(event, ages)
    is_on_band = distance.abs() * event.height / F64(ages.span()) <= reach

    // A finger that lands anywhere else is about to scroll the page.
    if event.touch and not is_on_band { return }
    @grip = Grip {
      pointer: event.id,
      slack: if is_on_band { distance } else { 0.0 },
      age_before: age,
    }

    follow(event)
  }

  fn follow(event: PointerEvent) {
    if @grip is some(grip) and grip.pointer == event.id {
      on.drag((age_under(event, ages) + grip.slack).round().to_int_clamped())
    }
  }

  fn let_go(event: PointerEvent) {
    if @grip?.pointer == event.id { @grip = none }
  }

  fn put_back(event: PointerEvent) {
    if @grip is some(grip) and grip.pointer == event.id { on.drag(grip.age_before) }
    let_go(event)
  }

  <div
    class="field"
    class.held={@grip is not none}
    on.pointerdown={press(event)}
    on.pointermove={follow(event)}
    on.pointerup={let_go(event)}
    on.pointercancel={put_back(event)}
    on.lostpointercapture={let_go(event)}
  >
    children()
  </div>
}

fn age_under(event: PointerEvent, ages: Axis) -> F64 {
  F64(ages.high) - F64(ages.span()) * event.y / event.height
}
