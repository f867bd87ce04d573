import icons { Icon }
import widgets/dialog
import ../planner
import ../rules/filters { Choice }
import ../rules/venue { District, Hours, Pounds }
import ../wording

const budgets: List<Pounds?> = [none, 8000, 6000, 5000, 4000, 3000]
const notices: List<Hours?> = [none, 48, 24, 6, 2, 0]

// The filters are beside the results, or on a phone behind a button.
pub view FilterPanel() {
  var is_open = false

  <aside aria-label="Filters">
    <div class="beside"><FilterForm/></div>
    <button class="opener" on.click={@is_open = true}>
      <Icon name={icons.list_filter}/>
      "Filters"
    </button>
    if @is_open {
      <dialog.Sheet side={:bottom} aria-label="Choose filters" on.close={@is_open = false}>
        <FilterForm/>
        <button class="primary done" on.click={@is_open = false}>
          "Show {planner.results.passes.size.with_noun("venue", "venues")}"
        </button>
      </dialog.Sheet>
    }
  </aside>
}

view FilterForm() {
  districts = [Choice.district(none)] + District.all.map(district => Choice.district(district))

  <form>
    <Group title="District" choices={districts}/>
    <Group title="Cost, with backup rooms" choices={budgets.map(most => Choice.budget(most))}/>
    <Group title="Access, wet or dry" choices={[:step_free(false), :step_free(true)]}/>
    <Group title="Weather call, as late as" choices={notices.map(most => Choice.notice(most))}/>
  </form>
}

view Group(title: Literal, choices: [Choice]) {
  <fieldset>
    <legend>{title}</legend>
    for i, choice in choices key i { <Option group={title} choice={choice}/> }
  </fieldset>
}

view Option(group: Literal, choice: Choice) {
  live count = planner.count(choice)

  <label class="option" class.none-left={@count == 0}>
    <input
      type="radio"
      name={group}
      checked={planner.filters.has(choice)}
      on.change={planner.choose(choice)}
    />
    <span class="choice">{wording.choice(choice)}</span>
    <span class="count">"{@count}"</span>
  </label>
}

// Says which filters are on, since they change the plans on every screen.
pub view ActiveFilters() {
  live chosen = planner.filters.chosen()

  if not @chosen.is_empty() {
    <p class="active">
      <span class="muted">"Filtered by"</span>
      for i, choice in @chosen key i {
        <span class="badge">
          if choice is :notice(_) { "Weather call: " } {wording.choice(choice)}
        </span>
      }
      <button class="link" on.click={planner.clear_filters()}>"Clear filters"</button>
    </p>
  }
}
