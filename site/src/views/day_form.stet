import widgets/toasts
import ../planner
import ../rules/day { Minutes, Stage }
import ../wording

// The guest counts and the timings, which head every screen.
pub view DayForm() {
  // The fields are tied to a draft, so that typing "1000" goes back to the count from before, and
  // doesn't leave her with the results for 100.
  var draft = planner.day

  task follow_the_day {
    restart on planner.day
    @draft = planner.day
  }

  fn apply() {
    if @draft.stages().is_empty() {
      @draft = planner.day
      toasts.show("A wedding needs at least one stage.", kind: :warning)
    } else {
      planner.set_day(@draft)
    }
  }

  <section class="day" aria-label="Your wedding" on.input={apply()} on.change={apply()}>
    <label class="guests">
      "Guests"
      <input type="number" min="1" max="999" value={edit @draft.guests}/>
    </label>
    <label class="guests">
      "Evening guests"
      <input type="number" min="0" max="999" value={edit @draft.evening_guests}/>
    </label>
    <label class="start">
      "Starts at"
      <select value={edit @draft.starts_at}>
        for time in 600..=1140 by 30 {
          <option value="{time}">{wording.clock(time)}</option>
        }
      </select>
    </label>
    <LengthField stage={:ceremony} minutes={edit @draft.lengths.ceremony}/>
    <LengthField stage={:drinks} minutes={edit @draft.lengths.drinks}/>
    <LengthField stage={:dinner} minutes={edit @draft.lengths.dinner}/>
    <LengthField stage={:dancing} minutes={edit @draft.lengths.dancing}/>
  </section>
}

view LengthField(stage: Stage, edit minutes: Minutes) {
  <label class="length stage-{stage.name}">
    <span class="name">{stage.title}</span>
    <span class="input">
      <input
        type="number"
        min="0"
        max="720"
        aria-label="{stage.title} minutes"
        value={edit @minutes}
      />
      <span class="unit">"min"</span>
    </span>
    <small>
      if planner.day.holds(stage) {
        {wording.stage_times(planner.day, stage)}
      } else {
        "Not held here"
      }
    </small>
  </label>
}
