import ../plan
import ../rules/outing { slots_a_day }
import ../rules/week { Day }
import ../words
import ./day_chart { DayChart }

pub view WhenPanel() {
  <section class="panel" aria-labelledby="when-title">
    <header>
      <h2 id="when-title">{words.day_and_time(plan.when)}</h2>
      if plan.when.is_past_midnight() {
        <p class="muted">"That’s early on {plan.time.day.label}."</p>
      }
    </header>
    <div class="controls">
      <div class="segmented" role="group" aria-label="Day">
        for day in Day.all {
          <button
            aria-label={day.label}
            aria-pressed={day == plan.when.day}
            on.click={plan.choose_day(day)}
          >
            {day.short}
          </button>
        }
      </div>
      <select aria-label="Time" value={plan.when.slot} on.change={plan.choose_slot(value)}>
        for slot in 0..slots_a_day {
          <option value={slot}>{words.slot(slot)}</option>
        }
      </select>
      <button on.click={plan.go_now()}>"Now"</button>
    </div>
    <DayChart/>
  </section>
}
