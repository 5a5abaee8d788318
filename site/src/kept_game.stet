// The copy of this tab's game that outlasts a reload.
import json
import widgets/toasts
import ./rules/sitting { Transcript }

const key = "crank.game.2"

// Games were kept here before there were calls. Their moves would now bring back another game.
const old_key = "crank.game"

// You're told just once for each game that it can't be saved.
var warned_of_seed: Int? = none

// Only what's kept for this address counts, where `practice_seed` is the seed that it names.
pub fn load(practice_seed: Int?) -> Transcript? {
  kept = try json.try_decode<Transcript>(try Storage.get(:session, key))
  kept_for: Int? = if kept.is_practice { kept.seed } else { none }
  if kept_for == practice_seed { kept } else { none }
}

pub fn save(transcript: Transcript) {
  if Storage.set(:session, key, json.encode(transcript)) { return }

  // If an older copy stayed, a reload would undo the moves since.
  forget()
  if @warned_of_seed == transcript.seed { return }
  @warned_of_seed = transcript.seed
  toasts.show("This game can’t be saved, so a reload would end it.", kind: :warning, duration: 10s)
}

pub fn forget() {
  for name in [key, old_key] { _ = Storage.set(:session, name, none) }
}
