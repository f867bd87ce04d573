import icons { Icon }
import widgets/dialog
import ../planner
import ../rules/day { interval_limits }
import ../rules/filters { Choice }
import ../rules/venue { District, Hours, Pounds }
import ../wording

const budgets: List<Pounds?> = [none, 8000, 6000, 5000, 4000, 3000]
const notices: List<Hours?> = [none, 48, 24, 6, 2, 0]

// The filters are beside the results, or on a phone behind a button.
pub view FilterPanel() {
  var is_open = false

  <aside aria-label="Filters">
    <div class="beside"><FilterForm/></div>
    <button class="opener" on.click={@is_open = true}>
      <Icon name={icons.list_filter}/>
      "Filters"
    </button>
    if @is_open {
      <dialog.Sheet side={:bottom} aria-label="Choose filters" on.close={@is_open = false}>
        <FilterForm/>
        <button class="primary done" on.click={@is_open = false}>
          "Show {planner.results.passes.size.with_noun("venue", "venues")}"
        </button>
      </dialog.Sheet>
    }
  </aside>
}

view FilterForm() {
  districts = [Choice.district(none)] + District.all.map(district => Choice.district(district))

  <form>
    <Group title="District" choices={districts}/>
    <Group title="Cost, with backup rooms" choices={budgets.map(most => Choice.budget(most))}/>
    <Group title="Access, wet or dry" choices={[:step_free(false), :step_free(true)]}/>
    <Group title="Weather call, as late as" choices={notices.map(most => Choice.notice(most))}/>
    <IntervalGroup/>
  </form>
}

view Group(title: Literal, choices: [Choice]) {
  <fieldset>
    <legend>{title}</legend>
    for i, choice in choices key i {
      <Option
        group={title}
        label={wording.choice(choice)}
        count={planner.count(choice)}
        is_chosen={planner.filters.has(choice)}
        on.choose={planner.choose(choice)}
      />
    }
  </fieldset>
}

// It stands with the filters, but is part of her day.
view IntervalGroup() {
  <fieldset class="interval-limits">
    <legend>"Interval for a reset"</legend>
    for limit in interval_limits {
      <Option
        group="interval"
        label={wording.interval_limit(limit)}
        count={planner.count_with_interval(limit)}
        is_chosen={planner.day.longest_interval == limit}
        on.choose={planner.allow_interval(limit)}
      />
    }
  </fieldset>
}

view Option(group: Literal, label: Str, count: Int, is_chosen: Bool, on.choose) {
  <label class="option" class.none-left={count == 0}>
    <input type="radio" name={group} checked={is_chosen} on.change={on.choose()}/>
    <span class="choice">{label}</span>
    <span class="count">"{count}"</span>
  </label>
}

// Says what she has allowed, on the screens that don't have the options.
pub view AllowedInterval() {
  <p class="active allowed">
    "Interval for a reset: "
    <b>{wording.interval_limit(planner.day.longest_interval)}</b>
  </p>
}

// Says which filters are on, since they change the plans on every screen.
pub view ActiveFilters() {
  live chosen = planner.filters.chosen()

  if not @chosen.is_empty() {
    <p class="active">
      <span class="muted">"Filtered by"</span>
      for i, choice in @chosen key i {
        <span class="badge">
          if choice is :notice(_) { "Weather call: " } {wording.choice(choice)}
        </span>
      }
      <button class="link" on.click={planner.clear_filters()}>"Clear filters"</button>
    </p>
  }
}
