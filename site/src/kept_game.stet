// The copy of this tab's game that outlasts a reload.
import json
import ./rules/sitting { Transcript }

const key = "crank.game"

// Only what's kept for this address counts, where `practice_seed` is the seed that it names.
pub fn load(practice_seed: Int?) -> Transcript? {
  kept = try json.try_decode<Transcript>(try Storage.get(:session, key))
  kept_for: Int? = if kept.is_practice { kept.seed } else { none }
  if kept_for == practice_seed { kept } else { none }
}

pub fn save(transcript: Transcript) { _ = Storage.set(:session, key, json.encode(transcript)) }

pub fn forget() { _ = Storage.set(:session, key, none) }
