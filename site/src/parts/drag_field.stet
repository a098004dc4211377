// An area in which a mark is dragged along an axis, such as a measurement's band or a year's line.
import ./shapes { Axis }

// How near the mark, in pixels, a press takes hold of it. It's half as thick as `.handle` and
// `.year-line` are.
const reach = 22.0

// The way that the axis grows.
pub type Direction = up | right

// `slack` is how far from the pointer the mark was when it was picked up, so that it doesn't jump.
data Grip { pointer: Int, slack: F64, amount_before: Int }

pub view DragField(axis: Axis, direction: Direction, amount: Int, children: view(), on.drag: Int) {
  var grip: Grip? = none

  fn press(event: PointerEvent) {
    if event.button != 0 or @grip is not none { return }
    distance = F64(amount) - amount_under(event, axis, direction)
    pixels = if direction == :up { event.height } else { event.width }
    is_on_mark = distance.abs() * pixels / F64(axis.span()) <= reach

    // A finger that lands anywhere else is about to scroll the page.
    if event.touch and not is_on_mark { return }
    @grip = Grip {
      pointer: event.id,
      slack: if is_on_mark { distance } else { 0.0 },
      amount_before: amount,
    }

    follow(event)
  }

  fn follow(event: PointerEvent) {
    if @grip is some(grip) and grip.pointer == event.id {
      on.drag((amount_under(event, axis, direction) + grip.slack).round().to_int_clamped())
    }
  }

  fn let_go(event: PointerEvent) {
    if @grip?.pointer == event.id { @grip = none }
  }

  fn put_back(event: PointerEvent) {
    if @grip is some(grip) and grip.pointer == event.id { on.drag(grip.amount_before) }
    let_go(event)
  }

  <div
    class="field"
    class.held={@grip is not none}
    on.pointerdown={press(event)}
    on.pointermove={follow(event)}
    on.pointerup={let_go(event)}
    on.pointercancel={put_back(event)}
    on.lostpointercapture={let_go(event)}
  >
    children()
  </div>
}

fn amount_under(event: PointerEvent, axis: Axis, direction: Direction) -> F64 {
  match direction {
    :up => F64(axis.high) - F64(axis.span()) * event.y / event.height
    :right => F64(axis.low) + F64(axis.span()) * event.x / event.width
  }
}
