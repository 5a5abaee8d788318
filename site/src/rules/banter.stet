// What a rival's face and voice give away. Until the pop they only follow what everyone can see.
import ./board { Board }
import ./cast { Toy }
import ./danger { is_believed }
import ./habits { Habits, has_run_out, observe }
import ./round { Outcome }
import ./scene { Scene }
import ./seats { Seat }

pub type Mood =
  | watching
  | cranking
  | scared
  | doubting
  | calling
  | caught
  | content
  | gasping
  | popped
  | gloating

pub fn mood_of(seat: Seat, scene: Scene) -> Mood {
  // A caller never looks scared, and nobody looks like a caller before they've called.
  claim (result == :calling)
    == (scene.has_started
      and scene.outcome is none
      and scene.board.call is not none
      and scene.board.turn == seat)

  if not scene.has_started { return :watching }
  if scene.outcome is some(outcome) { return mood_after(seat, outcome) }

  // A rival's plan goes by the records at the start of their turn, so their face does too.
  mood_in_play(seat, scene.board, observe(scene.outcomes, scene.board.at_turn_start()))
}

fn mood_in_play(seat: Seat, board: Board, habits: Habits) -> Mood {
  if seat == board.turn {
    if board.call is not none { return :calling }
    last = board.stops.last() else return :cranking
    if last.manner == :calm { return :cranking }
    return if is_believed(habits.at(last.seat)) { :scared } else { :doubting }
  }

  own = board.stops.last_where(stop => stop.seat == seat) else return :watching
  if board.call_of(own) is some(call) and call.is_won() { return :caught }
  if has_run_out(own, board) { return :watching }
  if own.manner == :gasp { :gasping } else { :content }
}

fn mood_after(seat: Seat, outcome: Outcome) -> Mood {
  if seat == outcome.victim { return :popped }
  if seat == outcome.trapper { :gloating } else { :watching }
}

// The lines take turns by the count, which should stay the same for as long as the mood does.
pub fn remark(toy: Toy, mood: Mood, count: Size) -> Text? {
  choices = lines(toy, mood)
  if choices.is_empty() { none } else { choices[count % choices.size] }
}

table lines(toy: Toy, mood: Mood) -> List<Text> {
  _       | :watching or :cranking => []
  :rabbit | :scared                => ["Oh no. Oh dear. Must I?", "I don’t like this one bit."]
  :rabbit | :doubting              => ["You said that last time…", "I’m nearly sure that’s a fib."]
  :rabbit | :calling               => ["Sorry, but I call!", "Fibber! I call!"]
  :rabbit | :caught                => ["It was only a little fib!", "Oh, my ears are burning."]
  :rabbit | :content               => ["That’s plenty for me.", "There. All done.", "Your go, please."]
  :rabbit | :gasping               => ["Eek! Take it away!", "Not one more note!", "I can’t look!"]
  :rabbit | :popped                => ["My poor nerves!", "I knew it, I knew it!"]
  :rabbit | :gloating              => ["Oh! Was that mine? Sorry!", "Hee hee. I mean, oh dear."]
  :fox    | :scared                => ["Hm. That sounded real.", "Gently does it…"]
  :fox    | :doubting              => ["Amateur dramatics.", "I invented that gasp."]
  :fox    | :calling               => ["I call, dear friend.", "Piffle! I call."]
  :fox    | :caught                => ["Unmasked! And robbed!", "Everyone’s a critic."]
  :fox    | :content               => ["After you, dear friend.", "Perfectly safe, I’m sure.", "Do carry on."]
  :fox    | :gasping               => ["Heavens! I daren’t!", "Doom! Doom, I tell you!", "My heart! No further!"]
  :fox    | :popped                => ["This is an outrage.", "I meant to do that."]
  :fox    | :gloating              => ["Who could have done that?", "And… curtain."]
  :robot  | :scared                => ["Hazard noted. Advancing.", "Slight rattle in knees."]
  :robot  | :doubting              => ["False alarm. Charge!", "Warning ignored."]
  :robot  | :calling               => ["I call! Forward march!", "Bluff detected. I call!"]
  :robot  | :caught                => ["Cover blown.", "Supplies captured."]
  :robot  | :content               => ["Halt. Next soldier.", "Ground taken.", "At ease."]
  :robot  | :gasping               => ["Retreat! Retreat!", "Mines ahead!", "Alarm! Alarm!"]
  :robot  | :popped                => ["Man down. It is me.", "Does not compute."]
  :robot  | :gloating              => ["Direct hit.", "Ambush complete."]
  :owl    | :scared                => ["A credible witness.", "The odds have worsened."]
  :owl    | :doubting              => ["Your record says otherwise.", "Statistically, a fib."]
  :owl    | :calling               => ["I call. Show your proof.", "Doubtful. I call."]
  :owl    | :caught                => ["I stand corrected.", "Refuted. How vexing."]
  :owl    | :content               => ["That will suffice.", "As calculated.", "Next, please."]
  :owl    | :gasping               => ["Hoo! Too close!", "Most alarming!", "I must stop at once!"]
  :owl    | :popped                => ["A rounding error.", "Highly improbable!"]
  :owl    | :gloating              => ["Quod erat demonstrandum.", "Just as I predicted."]
}
