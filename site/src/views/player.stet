// The clock that both days are shown at.
import icons { Icon }
import ../rules/day { Day }
import ../rules/plan { Plan }
import ../wording

// Playing lingers at each of `moves`, which are in order, so that the guests have time to walk.
// The clock runs for `length` minutes, and the stage buttons keep the `wet` plan's times.
pub view Player(
  day: Day,
  wet: Plan,
  length: Int,
  minute: Int,
  moves: List<Int>,
  edit is_playing: Bool,
  on.seek: Int,
) {
  live last_minute = length - 1

  task play {
    run while @is_playing

    // `minute` only changes at the next draw, so the task keeps its own count.
    var now = 0
    while now < @last_minute {
      await sleep(if moves.has(now) { 1800ms } else { 90ms })
      next_move = moves.first_where(move => move > now) else @last_minute
      now = min(now + 5, next_move)
      await on.seek(now) catch error { fail error }
    }

    @is_playing = false
  }

  fn seek(to: Int) {
    @is_playing = false
    on.seek(to)
  }

  fn play_from_start() {
    on.seek(0)
    @is_playing = true
  }

  <div class="player">
    <button
      class="primary"
      on.click={if @is_playing { @is_playing = false } else { play_from_start() }}
    >
      <Icon name={if @is_playing { icons.square } else { icons.play }}/>
      if @is_playing { "Stop" } else { "Play the day" }
    </button>
    <span class="now">{wording.clock(day.starts_at + minute)}</span>
    <input
      type="range"
      aria-label="Time of day"
      aria-valuetext={wording.clock(day.starts_at + minute)}
      min="0"
      max={@last_minute}
      value={minute}
      on.input={seek(value)}
    />
    <div class="segmented" role="group" aria-label="Go to a stage">
      for stage in day.stages() {
        <button
          aria-pressed={wet.stage_at(day, minute) == stage}
          on.click={seek(wet.start(day, stage))}
        >
          {stage.title}
        </button>
      }
    </div>
  </div>
}
