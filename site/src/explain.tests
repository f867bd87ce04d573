import ./catalog/spaces { room, tent }
import ./rules/assessment { assess }
import ./rules/filters { Filters }
import ./rules/samples { sample_day, venue_of }

// The attic is too small to be used, so no sentence should name it.
const manor = venue_of([
  room("Attic", (10, 0, 0, 0), steps: 40, fee: 100, notice: 72),
  room("Chapel", (100, 0, 0, 0), steps: 1, fee: 200, notice: 24),
  tent("Marquee", (0, 100, 0, 0), fee: 1500, notice: 72),
  room("Hall", (0, 0, 100, 100), steps: 6),
])

fn explained(filters: Filters) -> Text {
  found = assess(manor, sample_day(100), filters)
  found.obstacles.map(obstacle => "{heading(obstacle)}: {sentence(obstacle, found)}").join(" ")
}

test "a filter's obstacle names the rooms that are to blame, and no others" {
  expect explained(Filters { is_step_free: true })
    == "Steps: The wet day has 1 step to the Chapel and 6 steps to the Hall."
  expect explained(Filters { budget: 4000 })
    == "Over budget: With the Chapel and the Marquee it costs £4,700, which is £700 too much."
  expect explained(Filters { notice: 48 })
    == "Early call: The Marquee has to be called for 3 days ahead."
}
