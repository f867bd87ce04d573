import widgets/toasts
import ../planner
import ../rules/day { EveningGuests, Guests, Minutes, Stage }
import ../wording
import ./number_field { NumberField }

// The guest counts and the timings, which head every screen.
pub view DayForm() {
  // The fields are tied to a draft, so that typing "1000" goes back to the count from before, and
  // doesn't leave her with the results for 100.
  var draft = planner.day

  task follow_the_day {
    restart on planner.day
    @draft = planner.day
  }

  fn apply() {
    if @draft.stages().is_empty() {
      @draft = planner.day
      toasts.show("A wedding needs at least one stage.", kind: :warning)
    } else {
      planner.set_day(@draft)
    }
  }

  fn step_guests(by: Int) {
    @draft.guests = Guests.of(@draft.guests + by) else return
    apply()
  }

  fn step_evening_guests(by: Int) {
    @draft.evening_guests = EveningGuests.of(@draft.evening_guests + by) else return
    apply()
  }

  fn step_length(stage: Stage, by: Int) {
    @draft.lengths.at(stage) = Minutes.of(@draft.lengths.at(stage) + by) else return
    apply()
  }

  <section class="day" aria-label="Your wedding" on.input={apply()} on.change={apply()}>
    <label class="guests">
      "Guests"
      <NumberField
        value={edit @draft.guests}
        now={@draft.guests}
        least={1}
        most={999}
        on.step={step_guests(value)}
      />
    </label>
    <label class="guests">
      "Evening guests"
      <NumberField
        value={edit @draft.evening_guests}
        now={@draft.evening_guests}
        least={0}
        most={999}
        on.step={step_evening_guests(value)}
      />
    </label>
    <label class="start">
      "Starts at"
      <select value={edit @draft.starts_at}>
        for time in 600..=1140 by 30 {
          <option value="{time}">{wording.clock(time)}</option>
        }
      </select>
    </label>
    <LengthField
      stage={:ceremony}
      minutes={edit @draft.lengths.ceremony}
      on.step={step_length(:ceremony, value)}
    />
    <LengthField
      stage={:drinks}
      minutes={edit @draft.lengths.drinks}
      on.step={step_length(:drinks, value)}
    />
    <LengthField
      stage={:dinner}
      minutes={edit @draft.lengths.dinner}
      on.step={step_length(:dinner, value)}
    />
    <LengthField
      stage={:dancing}
      minutes={edit @draft.lengths.dancing}
      on.step={step_length(:dancing, value)}
    />
  </section>
}

view LengthField(stage: Stage, edit minutes: Minutes, on.step: Int) {
  <label class="length stage-{stage.name}">
    <span class="name">{stage.title}</span>
    <NumberField
      aria-label="{stage.title} minutes"
      value={edit @minutes}
      now={@minutes}
      least={0}
      most={720}
      unit="min"
      on.step={on.step(value)}
    />
    <small>
      if planner.day.holds(stage) {
        {wording.stage_times(planner.day, stage)}
      } else {
        "Not held here"
      }
    </small>
  </label>
}
