// How a rival chooses what to arm, whether to call, how far to crank and whether to gasp.
import random { Rng }
import ./board { Manner, call_length }
import ./cards { Stretch }
import ./danger { Sight, chance_of_call, risk }
import ./habits { warning_reach }

// A rival judges the stakes by what a turn of this many notes would pay.
const long_turn = 7

// A chance of exactly a quarter can be worked out as 0.24999999999999994, and has to count as 25%.
const float_error = 1e-13

pub data Temperament {
  // The chance of a pop that they'd accept in one turn, with nothing to lose.
  daring: F64,
  // The chances of gasping when their trigger really is close, and when it isn't.
  candor: F64,
  bluffing: F64,
  // The chance of arming the early card.
  haste: F64,
  // The least chance of getting through the four notes at which they call a gasp.
  calls_from: F64,
}

// A turn's dose of chance, which keeps a rival from being read like a clock.
pub data Whim {
  courage: F64 = 1.0,
  drama: F64 = 0.5,
  // How far short of their own trigger they like to stop. A wider gap lures a greedy player in.
  gap: Gap = 2,
}

pub type Gap = Int where 1 <= it <= warning_reach

pub data Plan { calls: Bool = false, notes: Int, manner: Manner }

pub fn draw_whim(fresh: Rng) -> Whim {
  var rng = fresh
  gaps: [Gap; 6] = [1, 2, 2, 2, 3, 4]
  Whim { courage: 0.6 + 0.8 * rng.float(), drama: rng.float(), gap: gaps[rng.below(gaps.size)] }
}

pub fn choose_card(temperament: Temperament, edit rng: Rng) -> Stretch {
  if rng.chance(temperament.haste) { return :early }
  if rng.chance(0.55) { :middle } else { :late }
}

pub fn plan_turn(sight: Sight, temperament: Temperament, whim: Whim) -> Plan {
  claim result.notes >= (if result.calls { 4 } else { 1 })

  claim if result.calls { sight.board.open_gasp() is not none }

  // A rival only plays their own trigger when it's the very next note, and they have no choice.
  claim result.notes == 1 or sight.board.played + result.notes < sight.hand.trigger()

  calls = chance_of_call(sight) is some(chance) and chance >= temperament.calls_from - float_error
  dared = notes_unforced(sight, temperament, whim)
  notes = if calls { max(call_length, dared) } else { dared }
  is_close = sight.hand.trigger() - sight.board.played - notes <= warning_reach
  urge = if is_close { temperament.candor } else { temperament.bluffing }
  Plan { calls, notes, manner: if whim.drama < urge { :gasp } else { :calm } }
}

// How far a rival would crank if no call obliged them.
pub fn notes_unforced(sight: Sight, temperament: Temperament, whim: Whim) -> Int {
  to_trigger = sight.hand.trigger() - sight.board.played
  room = if to_trigger > whim.gap { to_trigger - whim.gap } else { max(1, to_trigger - 1) }
  notes_within(sight, room, temperament.daring * whim.courage * temptation(sight))
}

// From 0 to 1. It rises with the stakes, and falls with what the player stands to lose.
fn temptation(sight: Sight) -> F64 {
  prize = F64(sight.board.pay_for(long_turn))
  at_stake = F64(sight.board.pots.at(sight.seat) + sight.hand.armed.bonus)
  prize / (prize + at_stake)
}

// The longest turn whose chance of a pop is bearable. The first note has to be played regardless.
fn notes_within(sight: Sight, room: Int, bearable: F64) -> Int {
  require room >= 1
  claim 1 <= result <= room

  var survival = 1.0
  for notes in 1..=room {
    survival *= 1.0 - risk(sight, sight.board.played + notes)
    if 1.0 - survival > bearable { return max(1, notes - 1) }
  }

  room
}
