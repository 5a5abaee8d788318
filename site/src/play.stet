// The game that's on the table, and the moves that the page can make in it.
import router
import ./audio
import ./career
import ./rules/board { Manner }
import ./rules/cards { Note, Stretch }
import ./rules/game { Game, Rivals }
import ./rules/scene { scene_of }
import ./rules/seats { Seat }
import ./rules/tactics { Plan }

// The length of an eighth note when a rival cranks, and how long they take to start and to stop.
const eighth = 190ms
const thinking_time = 1100ms
const hesitation = 350ms

// Jack has the stage for this long. It also keeps one press too many from skipping the recap.
const jacks_moment = 1500ms

pub var is_in_lobby = true
pub var shows_recap = false
pub var shows_finale = false
pub var shows_rules = false

// This holds the rivals' triggers, so it stays in this file. The views get the scene.
var current = Game(first_seed(), Rivals { left: :rabbit, right: :fox })
pub live scene = scene_of(@current)

pub live melody = @scene.tune
pub live in_view = @scene.board
pub live slots = @scene.slots
pub live known_habits = @scene.habits
pub live outcome = @scene.outcome
pub live is_arming = not @is_in_lobby and not @scene.has_started
pub live turn: Seat? = if @scene.has_started and @outcome is none { @in_view.turn } else { none }

live is_leading = @scene.leaders.has(:you)
pub live is_your_turn = @turn == Seat.you

// An address such as /?seed=7 always opens with the same tunes and cards.
fn first_seed() -> Int { router.query("seed")?.to_int() else fresh_seed() }

fn fresh_seed() -> Int { Random.below(1_000_000_000) }

pub fn time_for(note: Note) -> Duration { eighth * @melody.pin(note).eighths }

pub fn name_of(seat: Seat) -> Text { @scene.rivals.at(seat)?.title else "You" }

// The same, for the middle of a sentence.
pub fn object_name(seat: Seat) -> Text {
  if seat == :you { "you" } else { name_of(seat) }
}

pub fn swap_rival(seat: Seat) { @current.swap_rival(seat) }

pub fn begin() { @is_in_lobby = false }

pub fn arm(card: Stretch) {
  if not @is_arming { return }
  @current.arm(card)
  audio.play(:latch)
}

// A view can only make your moves. The rivals' are made in this file.
pub fn crank() { crank_as(:you) }
pub fn stop(manner: Manner) { stop_as(:you, manner) }

fn crank_as(seat: Seat) {
  if not play_note(seat) { return }
  audio.pluck(@melody, @in_view.played)
  if @outcome is not none { audio.play(:pop) }
  if @scene.is_over { career.add_game(@scene.scores.you, @is_leading) }
}

// Nothing else may crank a game, since cranking a copy would tell which note is armed (app.stet).
fn play_note(seat: Seat) -> Bool { @current.crank(seat) }

fn stop_as(seat: Seat, manner: Manner) {
  if @current.stop(seat, manner) {
    audio.play(if manner == :gasp { :gasp } else { :handover })
  }
}

pub fn next_round() {
  @current.next_round()
  @shows_recap = false
}

pub fn open_finale() {
  @shows_finale = true
  audio.play(if @is_leading { :fanfare } else { :lament })
}

pub fn close_finale() { @shows_finale = false }

pub fn open_rules() { @shows_rules = true }
pub fn close_rules() { @shows_rules = false }

pub fn start_over(in_lobby: Bool) {
  if not @current.start_over(fresh_seed()) { return }
  @is_in_lobby = in_lobby
  @shows_recap = false
  @shows_finale = false
}

task recap_after_pop {
  run while @outcome is not none

  await sleep(jacks_moment)
  @shows_recap = true
  if @outcome?.victim != Seat.you { audio.play(:coins) }
}

task take_rivals_turns {
  run while @turn is some(seat) and seat != :you and not @shows_rules

  while @current.rival_plan() is some(plan) { await act_out(@in_view.turn, plan) }
}

// The turn may have been broken off, so this plays what's left of it.
fn act_out(seat: Seat, plan: Plan) {
  await sleep(thinking_time)
  for _ in @in_view.run..plan.notes {
    crank_as(seat)
    await sleep(time_for(@in_view.played))
  }

  await sleep(hesitation)
  stop_as(seat, plan.manner)
}
