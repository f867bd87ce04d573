import ./assessment { assess }
import ./filters { Filters }
import ./samples { barn, day_for, porch, venue_of }

fn remedy(day: Day, filters: Filters = Filters {}) -> Remedy? {
  remedy_for(assess(venue_of([barn, porch]), day, filters))
}

test "the smallest change that works is suggested" {
  expect remedy(day_for(80, drinks: 45)) == some(:lengthen(:drinks, 60))
  expect remedy(day_for(130)) == some(:invite(80))
}

test "nothing is suggested if no change is needed, or if one isn't enough" {
  expect remedy(day_for(80)) is none
  expect remedy(day_for(90, drinks: 45)) is none
  expect remedy(day_for(90), Filters { budget: 10 }) is none
}
