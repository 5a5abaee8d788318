// The game's sound, and the switch that turns it off.
import storage
import ./music/cues { Cue }
import ./music/synthesizer { Speaker }
import ./music/tune { Tune }
import ./rules/cards { Note }

live muted = storage.slot("crank.muted", false)

pub live is_muted = @muted.value

pub fn toggle() { @muted.set(not @is_muted) }

pub fn play(cue: Cue) {
  if not @is_muted { Speaker.play(cue) }
}

pub fn pluck(tune: Tune, note: Note) {
  pin = tune.pin(note)
  play(:pluck(tune.pitch(pin.step), pin.bass.map(step => tune.pitch(step) - 12)))
}
