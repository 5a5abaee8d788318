// Plays the whole tune while you choose a card. Nothing is armed yet, so nothing can pop.
import ./audio
import ./play
import ./rules/cards { Note, tune_length }

pub var is_playing = false
pub var note: Note? = none

pub fn toggle() { @is_playing = not @is_playing }

task play_through {
  run while @is_playing and play.is_arming

  for next in 1..=tune_length {
    @note = next
    audio.pluck(play.scene.tune, next)
    await sleep(play.time_for(next))
  }

  @is_playing = false
}

task fall_silent {
  run while not (@is_playing and play.is_arming)

  @is_playing = false
  @note = none
}
