// How far the evening has got. A roost starts to empty as soon as it's solved.
import ./session

const pause_before_flight = 800ms

// This is long enough for a bat to clear its cell before the next one opens its wings into it.
const time_between_waves = 1400ms

var latest_wave = 0

// The last wave that has taken off, or 0 if none has.
pub live wave = if session.is_solved { min(@latest_wave, session.wave_count) } else { 0 }

pub live flown_count = session.game.puzzle.answer.bats.count((_, bat) => bat.wave <= @wave)

task begin_when_solved {
  restart on session.id, session.is_solved

  play.stop()
  @latest_wave = 0
  if session.is_solved { watch() }
}

pub fn watch() { play(1, session.wave_count) }

// Puts this wave and the later ones back in the roost, and then lets just this one go.
pub fn show(chosen: Int) { play(chosen, chosen) }

action play(first: Int, last: Int) {
  restart if running

  @latest_wave = first - 1
  await sleep(pause_before_flight)
  for next in first..=last {
    @latest_wave = next
    await sleep(time_between_waves)
  }
}
