// The game that's being played, and the steps that a player takes in it.
import ./address
import ./beats { beats_of }
import ./destination { Destination }
import ./playback
import ./remarks { Remark }
import ./rules/corral { Corral, Retying }
import ./rules/progress { Progress, resume }
import ./rules/ropes { Knot, Post }
import ./saved_games
import ./scoreboard
import ./steps { Step }
import ./unsaved_notice

// The workshop and its trials leave the open puzzle as it was, to be copied.
pub var open_at = address.named_puzzle()
pub live puzzle = @open_at.puzzle()
pub var progress = reopened()
pub live attempt = @progress.played.game
pub live start = @progress.played.start
pub live can_undo = @progress.can_undo()

pub live advice: Text = if @attempt.is_trial {
  "Play by the usual rules. When you like what they're carrying, choose “Want these loads”."
} else {
  @puzzle.advice
}

pub var remark = Remark.advice

// The knot in the player's hand. Its rope stays as it was until the knot is tied somewhere else.
pub var held: Knot? = none

// What the latest step did, which is only for screen readers.
pub var news = ""

// The sacks as they're shown, which lag behind the game while a cascade plays.
pub live sacks = if playback.showing is some(showing) { showing.beat.sacks } else { @attempt.sacks }

pub live is_celebrating = @attempt.is_won() and playback.showing is none

fn reopened() -> Progress { resume(@puzzle.corral, saved_games.moves_at(@open_at)) }

pub fn open(destination: Destination) {
  @open_at = destination
  @progress = reopened()
}

pub fn open_trial(tried: Corral, behind: Destination) {
  @open_at = behind
  @progress = Progress(tried, is_trial: true)
}

pub fn say(remark: Remark) { @remark = remark }

pub fn press(post: Post) {
  if @held is not none { tie_to(post) } else if post is :llama(llama) { add_sack(llama) }
}

fn add_sack(llama: Size) {
  if @attempt.is_won() { return }
  before = copy @attempt.sacks
  waves = @progress.add_sack(llama) else {
    @remark = :out_of_reach(llama)
    return
  }

  playback.play(beats_of(@attempt.corral, before, llama, waves))
  finish(:sack(llama, waves))
  if @attempt.is_won() and @open_at is :corral(_) { scoreboard.record(@puzzle.title, @attempt) }
}

pub fn pick_up(knot: Knot) {
  @held = knot

  // A hint stays up while it's being followed.
  if @remark.suggested_knot() == knot { return }
  @remark = if @attempt.corral.posts().any(post => can_tie_to(post)) {
    :holding
  } else {
    :no_takers
  }
}

// The knot goes back to where it's tied, which is no step.
pub fn let_go() {
  if @held.take() is not none { @remark = :advice }
}

pub fn can_tie_to(post: Post) -> Bool {
  knot = @held else return false
  @attempt.corral.refusal_of(Retying { rope: knot.rope, from: knot.post, to: post }) is none
}

pub fn tie_to(post: Post) {
  knot = @held else return
  let_go()
  if @attempt.corral.ropes[knot.rope].is_tied_to(post) { return }

  match @progress.retie(Retying { rope: knot.rope, from: knot.post, to: post }) {
    :refused(refusal) => @remark = :refused(refusal)
    :charged => finish(:retying(post))
    :corrected => finish(:correction(post))
    :rope_put_back => finish(:rope_put_back)
  }
}

pub fn undo_move() {
  if @progress.undo() { finish(:undo) } else { clear_the_air() }
}

pub fn start_over() {
  if @progress.start_over() { finish(:start_over) }
}

// Every step that changes the game ends here.
fn finish(step: Step) {
  // A sack's cascade waits its turn to be shown, and any other step cuts them all short.
  if step is not :sack(_, _) { clear_the_air() }
  @remark = step.remark()
  @news = step.news(@attempt)
  if step.may_displace_another_game() or not saved_games.is_displaced(@open_at) { save_game() }
}

fn save_game() {
  match saved_games.keep(@open_at, @progress.played) {
    :saved => unsaved_notice.withdraw()
    :refused(entry) => unsaved_notice.raise(entry)
    :only_a_trial => {}
  }
}

pub fn clear_the_air() {
  playback.skip_to_end()
  @held = none
  @remark = :advice
  @news = ""
}
