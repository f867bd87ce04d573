// Short ways to write down a space. `holds` has its capacities for the ceremony, drinks, dinner and
// dancing. `reset` has the minutes to get it ready for drinks, dinner and dancing.
import ../rules/day { ByStage, Minutes }
import ../rules/venue { Capacity, Hours, Pounds, Space }

pub type Holds = (Capacity, Capacity, Capacity, Capacity)
pub type Resets = (Minutes, Minutes, Minutes)

pub fn room(
  name: Str,
  holds: Holds,
  reset: Resets = (0, 0, 0),
  steps: Size = 0,
  fee: Pounds = 0,
  notice: Hours = 0,
) -> Space {
  Space {
    name,
    cover: :roof,
    capacity: ByStage { ceremony: holds.0, drinks: holds.1, dinner: holds.2, dancing: holds.3 },
    reset: ByStage { ceremony: 0, drinks: reset.0, dinner: reset.1, dancing: reset.2 },
    steps,
    fee,
    notice,
  }
}

pub fn tent(
  name: Str,
  holds: Holds,
  reset: Resets = (0, 0, 0),
  steps: Size = 0,
  fee: Pounds = 0,
  notice: Hours = 0,
) -> Space {
  Space { ..room(name, holds, reset, steps, fee, notice), cover: :canvas }
}

pub fn outdoors(name: Str, holds: Holds, reset: Resets = (0, 0, 0), steps: Size = 0) -> Space {
  Space { ..room(name, holds, reset, steps), cover: :open_air }
}
