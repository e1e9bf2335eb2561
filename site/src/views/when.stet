import ../plan
import ../rules/outing { Outing, slots_a_day }
import ../rules/week { Day }
import ../words

pub view WhenPanel() {
  <section class="panel" aria-labelledby="when-title">
    <header>
      <h2 id="when-title">{words.day_and_time(plan.when)}</h2>
      if plan.when.is_past_midnight() {
        <p class="muted">"That’s early on {plan.time.day.label}."</p>
      }
    </header>
    <div class="controls">
      <div class="segmented" role="group" aria-label="Day">
        for day in Day.all {
          <button
            aria-label={day.label}
            aria-pressed={day == plan.when.day}
            on.click={plan.go_at(Outing { ..plan.when, day })}
          >
            {day.short}
          </button>
        }
      </div>
      <select
        aria-label="Time"
        value={plan.when.slot}
        on.change={plan.go_at(Outing { ..plan.when, slot: value })}
      >
        for slot in 0..slots_a_day {
          <option value={slot}>{words.slot(slot)}</option>
        }
      </select>
      <button on.click={plan.go_now()}>"Now"</button>
    </div>
    <DayChart/>
  </section>
}

// A bar for each half hour. An unseen slider lies over them, to be dragged or moved by the keys.
view DayChart() {
  counts = plan.places_by_slot
  tallest = max(counts.max() else 0, 1)
  summary = "{words.slot(plan.when.slot)}: {counts[plan.when.slot].with_noun("place", "places")}"

  <figure>
    <div class="bars">
      for slot, count in counts key slot {
        <span
          class="bar"
          class.chosen={slot == plan.when.slot}
          style.height="{count * 100 / tallest}%"
        >
          if slot == plan.when.slot { <b>"{count}"</b> }
        </span>
      }
      <input
        type="range"
        min="0"
        max={slots_a_day - 1}
        aria-label="Slide through the day"
        aria-valuetext={summary}
        value={plan.when.slot}
        on.input={plan.go_at(Outing { ..plan.when, slot: value })}
      />
    </div>
    <Ticks/>
    <figcaption>
      "Places where everyone can eat, all over town. Drag to try another time."
    </figcaption>
  </figure>
}

// Labels every third hour from 6 am, under a row that has a column for each slot.
view Ticks() {
  <div class="ticks" aria-hidden="true">
    for slot in 0..slots_a_day {
      <span>
        if slot % 6 == 2 { {words.slot(slot)} }
      </span>
    }
  </div>
}
