import ../plan
import ../rules/outing { Outing, slots_a_day }
import ../rules/week { Day }
import ../words

pub view WhenPanel() {
  <section class="panel" aria-labelledby="when-title">
    <header>
      <h2 id="when-title">{words.day_and_time(plan.when)}</h2>
      if plan.when.is_past_midnight() {
        <p class="muted">"That’s early on {plan.time.day.label}."</p>
      }
    </header>
    <div class="controls">
      <div class="segmented" role="group" aria-label="Day">
        for day in Day.all {
          <button
            aria-label={day.label}
            aria-pressed={day == plan.when.day}
            on.click={plan.choose_day(day)}
          >
            {day.short}
          </button>
        }
      </div>
      <select aria-label="Time" value={plan.when.slot} on.change={plan.choose_slot(value)}>
        for slot in 0..slots_a_day {
          <option value={slot}>{words.slot(slot)}</option>
        }
      </select>
      <button on.click={plan.go_now()}>"Now"</button>
    </div>
    <DayChart/>
  </section>
}

// How many pixels a finger may stray, and still be tapping.
const tap_slack = 12.0

// A finger or a pen on the chart. It's `resting` until it strays, and `swiping` if that's up or
// down.
type Gesture = resting | dragging | swiping
data Touch { start: PointerEvent, before: Outing, gesture: Gesture = :resting }

fn pick_under(pointer: PointerEvent) {
  slot = (pointer.x / pointer.width * F64(slots_a_day)).to_int_clamped(0, slots_a_day - 1)
  plan.choose_slot(slot)
}

// A bar for each half hour. An unseen slider lies over them, for the mouse and the keys. It moves
// as soon as a finger lands, even one that has come to scroll, so it's ignored until that lifts.
view DayChart() {
  var touch: Touch? = none

  // A finger that the browser has taken sends no more pointer events, but can still move the
  // slider.
  var is_scrolling = false

  fn land(pointer: PointerEvent) {
    @is_scrolling = false
    if (pointer.touch or pointer.pen) and @touch is none {
      @touch = Touch { start: pointer, before: plan.when }
    }
  }

  fn slide(pointer: PointerEvent) {
    if edit @touch is some(touch) and touch.start.id == pointer.id {
      along = (pointer.client_x - touch.start.client_x).abs()
      across = (pointer.client_y - touch.start.client_y).abs()
      if touch.gesture != :dragging and max(along, across) > tap_slack {
        touch.gesture = if along > across { :dragging } else { :swiping }
      }

      if touch.gesture == :dragging { pick_under(pointer) }
    }
  }

  fn lift(pointer: PointerEvent) {
    if @touch?.start.id != pointer.id { return }
    if @touch.take()?.gesture != :swiping { pick_under(pointer) }
  }

  // The browser may take a touch to scroll even after it has begun to drag.
  fn give_way() {
    taken = @touch.take() else return
    @is_scrolling = true
    if taken.gesture == :dragging { plan.go_at(taken.before) }
  }

  counts = plan.places_by_slot
  tallest = max(counts.max() else 0, 1)
  summary = "{words.slot(plan.when.slot)}: {counts[plan.when.slot].with_noun("place", "places")}"

  <figure>
    <div
      class="bars"
      on.pointermove={slide(event)}
      on.pointerup={lift(event)}
      on.pointercancel={give_way()}
      on.touchend={@is_scrolling = false}
      on.touchcancel={@is_scrolling = false}
    >
      for slot, count in counts key slot {
        <span
          class="bar"
          class.chosen={slot == plan.when.slot}
          style.height="{count * 100 / tallest}%"
        >
          if slot == plan.when.slot { <b>"{count}"</b> }
        </span>
      }
      <input
        type="range"
        min="0"
        max={slots_a_day - 1}
        aria-label="Slide through the day"
        aria-valuetext={summary}
        value={plan.when.slot}
        on.pointerdown={land(event)}
        on.input={if @touch is none and not @is_scrolling { plan.choose_slot(value) }}
      />
    </div>
    <Ticks/>
    <figcaption>
      "Places where everyone can eat, all over town. Drag to try another time."
    </figcaption>
  </figure>
}

// Labels every third hour from 6 am, under a row that has a column for each slot.
view Ticks() {
  <div class="ticks" aria-hidden="true">
    for slot in 0..slots_a_day {
      <span>
        if slot % 6 == 2 { {words.slot(slot)} }
      </span>
    }
  </div>
}
