// A finger or a pen on the chart. A tap or a drag along it picks a time, and a touch that scrolls
// leaves the time as it was.
import ../plan
import ../rules/outing { Outing, slots_a_day }

// How many pixels a finger may stray, and still be tapping.
const tap_slack = 12.0

type Gesture =
  | resting    // It hasn't strayed, so lifting it is a tap.
  | dragging   // It has strayed along the chart, and picks as it goes.
  | swiping    // It has strayed up or down, and picks nothing.
  | scrolling  // The browser has taken it. It has no pointer events, but can still move the slider.

data Touch { start: PointerEvent, before: Outing, gesture: Gesture = :resting }

fn Touch.follows(self, pointer: PointerEvent) -> Bool {
  @gesture != :scrolling and @start.id == pointer.id
}

fn pick_under(pointer: PointerEvent) {
  slot = (pointer.x / pointer.width * F64(slots_a_day)).to_int_clamped(0, slots_a_day - 1)
  plan.choose_slot(slot)
}

pub helper chart_touch() {
  var current: Touch? = none
  pub live is_down = @current is not none

  pub fn land(pointer: PointerEvent) {
    end_scroll()
    if (pointer.touch or pointer.pen) and @current is none {
      @current = Touch { start: pointer, before: plan.when }
    }
  }

  pub fn slide(pointer: PointerEvent) {
    if edit @current is some(touch) and touch.follows(pointer) {
      along = (pointer.client_x - touch.start.client_x).abs()
      across = (pointer.client_y - touch.start.client_y).abs()
      if touch.gesture != :dragging and max(along, across) > tap_slack {
        touch.gesture = if along > across { :dragging } else { :swiping }
      }

      if touch.gesture == :dragging { pick_under(pointer) }
    }
  }

  pub fn lift(pointer: PointerEvent) {
    if @current is some(touch) and touch.follows(pointer) {
      if touch.gesture != :swiping { pick_under(pointer) }
      @current = none
    }
  }

  // The browser may take a touch to scroll even after it has begun to drag.
  pub fn give_way() {
    taken = @current.take() else return
    @current = Touch { ..taken, gesture: :scrolling }
    if taken.gesture == :dragging { plan.go_at(taken.before) }
  }

  pub fn end_scroll() {
    if @current?.gesture == :scrolling { @current = none }
  }
}
