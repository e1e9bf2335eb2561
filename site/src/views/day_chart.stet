import ../plan
import ../rules/outing { slots_a_day }
import ../words
import ./chart_touch { chart_touch }

// A bar for each half hour. An unseen slider lies over them, for the mouse and the keys. It moves
// as soon as a finger lands, even one that has come to scroll, so it's ignored until that lifts.
pub view DayChart() {
  live touch = chart_touch()

  counts = plan.places_by_slot
  tallest = max(counts.max() else 0, 1)
  summary = "{words.slot(plan.when.slot)}: {counts[plan.when.slot].with_noun("place", "places")}"

  <figure>
    <div
      class="bars"
      on.pointermove={@touch.slide(event)}
      on.pointerup={@touch.lift(event)}
      on.pointercancel={@touch.give_way()}
      on.touchend={@touch.end_scroll()}
      on.touchcancel={@touch.end_scroll()}
    >
      for slot, count in counts key slot {
        <span
          class="bar"
          class.chosen={slot == plan.when.slot}
          style.height="{count * 100 / tallest}%"
        >
          if slot == plan.when.slot { <b>"{count}"</b> }
        </span>
      }
      <input
        type="range"
        min="0"
        max={slots_a_day - 1}
        aria-label="Slide through the day"
        aria-valuetext={summary}
        value={plan.when.slot}
        on.pointerdown={@touch.land(event)}
        on.input={if not @touch.is_down { plan.choose_slot(value) }}
      />
    </div>
    <Ticks/>
    <figcaption>
      "Places where everyone can eat, all over town. Drag to try another time."
    </figcaption>
  </figure>
}

// Labels every third hour from 6 am, under a row that has a column for each slot.
view Ticks() {
  <div class="ticks" aria-hidden="true">
    for slot in 0..slots_a_day {
      <span>
        if slot % 6 == 2 { {words.slot(slot)} }
      </span>
    }
  </div>
}
