import widgets/toasts
import ../planner
import ../rules/day { ByStage, Minutes, Stage, Within }
import ../wording
import ./number_field { NumberField }

// The times that "Starts at" offers, in minutes since midnight.
const earliest_start = 10 * 60
const latest_start = 19 * 60
const half_an_hour = 30

// The guest counts and the timings, which head every screen.
pub view DayForm() {
  // The fields are tied to a draft, so that typing "1000" goes back to the count from before, and
  // doesn't leave her with the results for 100.
  var draft = planner.day

  task follow_the_day {
    restart on planner.day
    @draft = planner.day
  }

  fn apply() {
    if @draft.stages().is_empty() {
      @draft = planner.day
      toasts.show("A wedding needs at least one stage.", kind: :warning)
    } else {
      planner.set_day(@draft)
    }
  }

  <section class="day" aria-label="Your wedding" on.input={apply()} on.change={apply()}>
    <GuestField label="Guests" count={edit @draft.guests} on.step={apply()}/>
    <GuestField label="Evening guests" count={edit @draft.evening_guests} on.step={apply()}/>
    <label class="start">
      "Starts at"
      <select value={edit @draft.starts_at}>
        for time in earliest_start..=latest_start by half_an_hour {
          <option value="{time}">{wording.clock(time)}</option>
        }
      </select>
    </label>
    for stage in Stage.all {
      <LengthField stage={stage} lengths={edit @draft.lengths} on.step={apply()}/>
    }
  </section>
}

view GuestField<least, most>(label: Str, edit count: Within<least, most>, on.step) {
  <label class="guests">
    {label}
    <NumberField
      value={edit @count}
      now={@count}
      on.step={
        @count = value
        on.step()
      }
    />
  </label>
}

view LengthField(stage: Stage, edit lengths: ByStage<Minutes>, on.step) {
  <label class="length stage-{stage.name}">
    <span class="name">{stage.title}</span>
    <NumberField
      aria-label="{stage.title} minutes"
      value={edit @lengths.at(stage)}
      now={@lengths.at(stage)}
      unit="min"
      on.step={
        @lengths.at(stage) = value
        on.step()
      }
    />
    <small>
      if planner.day.holds(stage) {
        {wording.stage_times(planner.day, stage)}
      } else {
        "Not held here"
      }
    </small>
  </label>
}
