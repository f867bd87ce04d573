import ../catalog/spaces { room, tent }
import ./capacity { tightest_fit }
import ./rain { works_in_rain }
import ./samples { barn, sample_day, lawn, porch, venue_of }

const in_the_barn = Plan { ceremony: barn, drinks: barn, dinner: barn, dancing: barn }
const hall = room("Hall", (100, 100, 0, 100), reset: (0, 0, 90), fee: 500)

fn waiting_in(space: Space, plan: Plan = in_the_barn) -> Plan {
  Plan { ..plan, interval: Interval { before: :dinner, minutes: 60, space } }
}

test "an interval puts back its stage and the later ones, which keep their lengths" {
  (plan, day) = (waiting_in(porch), sample_day(80))
  expect Stage.all.map(stage => (plan.start(day, stage), plan.end(day, stage)))
    == [(0, 30), (30, 120), (180, 300), (300, 480)]
  expect (overrun(in_the_barn, day, :dinner), overrun(plan, day, :dinner)) == (60, 0)
}

test "a reset carries on through an interval, but starts afresh where the guests wait" {
  (rooms, day) =
    (Plan { ..in_the_barn, ceremony: hall, dancing: hall }, sample_day(80, drinks: 10, dinner: 20))
  expect overrun(rooms, day, :dancing) == 60
  expect overrun(waiting_in(porch, rooms), day, :dancing) == 0
  expect overrun(waiting_in(hall, rooms), day, :dancing) == 70
}

test "the waiting space needs cover, and room for everyone" {
  expect works_in_rain(waiting_in(porch), sample_day(80))
  expect not works_in_rain(waiting_in(porch), sample_day(81))
  expect not works_in_rain(waiting_in(lawn), sample_day(80))
}

test "a space that's booked just to wait in counts in every figure" {
  (plan, day) =
    (waiting_in(tent("Tipi", (95, 0, 60, 0), steps: 2, fee: 700, notice: 24)), sample_day(80))
  venue = venue_of([barn])
  expect (cost_of(venue, plan, day), notice_for(venue, plan, day)) == (3700, 24)
  expect has_steps(plan, day) and longest_flight(plan, day) == 2 and tightest_fit(plan, day) == 95
}

test "a waiting space is paid for once, whether or not its stage is held" {
  plan = waiting_in(hall, Plan { ..in_the_barn, dancing: hall })
  expect cost_of(venue_of([barn, hall]), plan, sample_day(80, dancing: each(0, 180))) == 3500
}
