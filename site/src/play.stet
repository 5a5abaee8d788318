// The game that's on the table: your moves in it, and the pace at which the rivals make theirs.
import router
import ./audio
import ./career
import ./dialogs
import ./kept_game
import ./rules/board { Manner }
import ./rules/cards { Note, Stretch }
import ./rules/game { Rivals }
import ./rules/practice
import ./rules/scene { scene_of }
import ./rules/seats { Seat }
import ./rules/sitting { Move, Sitting }
import ./rules/tactics { Plan }

// The length of an eighth note when a rival cranks, and how long they take to start and to stop.
const eighth = 190ms
const thinking_time = 1100ms
const hesitation = 350ms

// A rival lingers this much longer over making a call, and over winning it.
const flourish = 900ms

// Jack has the stage for this long. It also keeps one press too many from skipping the recap.
const jacks_moment = 1500ms

pub var is_in_lobby = true
pub var shows_recap = false

// This holds the rivals' triggers, so it stays in this file. The views get the scene.
var current = first_game()
pub live scene = scene_of(@current.game)

pub live is_practice = @current.transcript.is_practice

pub live is_arming = not @is_in_lobby and not @scene.has_started

pub live turn: Seat? = if @scene.has_started and @scene.outcome is none {
  @scene.board.turn
} else {
  none
}

pub live is_leading = @scene.leaders.has(:you)
pub live is_your_turn = @turn == Seat.you

pub live is_own_trigger_next =
  @is_your_turn and @scene.slots[@scene.board.played].mark == :armed(:you)

fn practice_seed() -> Int? { practice.seed_for(try router.query("seed")) }

fn first_game() -> Sitting {
  seed = practice_seed()
  Sitting(seed else fresh_seed(), seed is not none, Rivals { left: :rabbit, right: :fox })
}

fn fresh_seed() -> Int { Random.below(1_000_000_000) }

pub fn time_for(note: Note) -> Duration { eighth * @scene.tune.pin(note).eighths }

pub fn swap_rival(seat: Seat) { @current.swap_rival(seat) }

pub fn begin() {
  @is_in_lobby = false
  kept_game.save(@current.transcript)
}

// Nothing else may make a move, since cranking a copy would tell which note is armed (app.stet).
fn make(move: Move) -> Bool {
  if not @current.make(move) { return false }
  kept_game.save(@current.transcript)
  true
}

pub fn arm(card: Stretch) {
  if @is_arming and make(:arm(card)) { audio.play(:latch) }
}

pub fn switch_card(card: Stretch) {
  if make(:switch_card(card)) { audio.play(:latch) }
}

// A view can only make your moves. The rivals' are made in this file.
pub fn call() { call_as(:you) }
pub fn crank() { crank_as(:you) }
pub fn stop(manner: Manner) { stop_as(:you, manner) }

fn call_as(seat: Seat) {
  if make(:call(seat)) { audio.play(:call) }
}

fn crank_as(seat: Seat) {
  if not make(:crank(seat)) { return }
  audio.pluck(@scene.tune, @scene.board.played)
  if @scene.outcome is not none { audio.play(:pop) }
  if @scene.board.has_just_won_call() { audio.play(:coins) }
  if @scene.is_over and not @is_practice {
    career.add_game(@current.transcript.seed, @scene.scores.you, @is_leading)
  }
}

fn stop_as(seat: Seat, manner: Manner) {
  if make(:stop(seat, manner)) {
    audio.play(if manner == :gasp { :gasp } else { :handover })
  }
}

pub fn next_round() {
  if make(:next_round) { @shows_recap = false }
}

pub fn start_over(in_lobby: Bool) {
  if not @current.start_over(fresh_seed()) { return }
  if router.query("seed") is not none { router.replace("/") }
  if in_lobby { kept_game.forget() } else { kept_game.save(@current.transcript) }
  @is_in_lobby = in_lobby
  @shows_recap = false
  dialogs.close_finale()
}

// Back can show this page again just as it was left, though its game has since been abandoned or
// played on. So each time that the page is shown, it goes by what's kept.
task resume {
  loop {
    if kept_game.load(practice_seed()) is some(kept) and sitting.restore(kept) is some(restored) {
      @current = restored
      @is_in_lobby = false
    } else {
      kept_game.forget()
      if not @is_in_lobby { @current = first_game() }
      @is_in_lobby = true
    }

    @shows_recap = @scene.outcome is not none
    dialogs.close_finale()
    await Window.wait_for(["pageshow"])

    // A turn that was being acted out may be long over.
    take_rivals_turns.restart()
  }
}

task recap_after_pop {
  run while @scene.outcome is not none and not @shows_recap

  await sleep(jacks_moment)
  @shows_recap = true
  if @scene.outcome?.victim != Seat.you { audio.play(:coins) }
}

task take_rivals_turns {
  run while @turn is some(seat) and seat != :you and not dialogs.shows_rules

  while @current.game.rival_plan() is some(plan) { await act_out(@scene.board.turn, plan) }
}

// The turn may have been broken off, so this plays what's left of it.
fn act_out(seat: Seat, plan: Plan) {
  // If they thought about it first, they'd have to look scared meanwhile, or give the call away.
  // allow(stops-itself): a call leaves the crank where it is.
  if plan.calls { call_as(seat) }
  await sleep(thinking_time)
  if @scene.board.call is not none and @scene.board.run == 0 { await sleep(flourish) }
  for _ in @scene.board.run..plan.notes {
    crank_as(seat)
    await sleep(time_for(@scene.board.played))
    if @scene.board.has_just_won_call() { await sleep(flourish) }
  }

  await sleep(hesitation)
  stop_as(seat, plan.manner)
}
