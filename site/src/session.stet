// The game that's being played, and everything that a player can do to it.
import router
import ./aside
import ./beats { beats_of }
import ./destination { Destination, corral_numbered, wild_numbered }
import ./drafting
import ./playback
import ./remarks { Remark }
import ./rules/corral { Retying }
import ./rules/faults { corral_of }
import ./rules/hints { hint_for }
import ./rules/link { Made, read_code }
import ./rules/progress { Progress, resume }
import ./rules/ropes { Knot, Post }
import ./saved_games
import ./slots
import ./steps { Step }
import ./unsaved_notice

pub live best = slots.scores.value

// A link's corral is judged before it opens. The workshop and its trials leave the open puzzle as
// it was, to be copied.
pub type Screen = game | opening | damaged_link | workshop | trial

pub var screen: Screen = if router.query("made") is not none {
  :opening
} else if asked_screen() == :game {
  :game
} else {
  :workshop
}

pub live is_playing = @screen is :game | :trial
pub var open_at = addressed()
pub live puzzle = @open_at.puzzle()
var progress = reopened()
pub live attempt = @progress.played.game
pub live start = @progress.played.start
pub live can_undo = @progress.can_undo()

pub live advice: Text = if @attempt.is_trial {
  "Play by the usual rules. When you like what they're carrying, choose “Want these loads”."
} else {
  @puzzle.advice
}

pub var remark = Remark.advice

// The knot in the player's hand. Its rope stays as it was until the knot is tied somewhere else.
pub var held: Knot? = none

// What the latest step did, which is only for screen readers.
pub var news = ""

// The sacks as they're shown, which lag behind the game while a cascade plays.
pub live sacks = if playback.showing is some(showing) { showing.beat.sacks } else { @attempt.sacks }

pub live is_celebrating = @attempt.is_won() and playback.showing is none

// An address that names no corral leads to the first one that's still to do.
fn addressed() -> Destination {
  if wild_numbered(router.query("wild") else "") is some(wild) { return wild }
  corral_numbered(router.query("corral") else "") else next_on_trail()
}

fn asked_screen() -> Screen {
  part = router.query("workshop") else return :game
  if part == "trial" and drafting.corral is not none { :trial } else { :workshop }
}

pub fn next_on_trail() -> Destination { :corral(@best.first_unfinished() else 0) }

// Returns none if the code can't be read, or its corral wouldn't get a link.
fn linked(code: Str) -> Destination? {
  draft = try read_code(code)
  if @open_at is :made(open) and open.draft == draft { return @open_at }

  corral = try corral_of(draft)
  show(:opening)
  :made(try Made(draft, await aside.verdict(corral)))
}

fn reopened() -> Progress { resume(@puzzle.corral, saved_games.moves_at(@open_at)) }

task follow_address {
  restart on router.url

  found = if router.query("made") is some(code) { await linked(code) } else { addressed() }
  wanted = found else return show(:damaged_link)
  asked = asked_screen()
  router.replace(match asked {
    :workshop => wanted.workshop_address()
    :trial => wanted.trial_address()
    else => wanted.address()
  })

  if wanted == @open_at and asked == @screen { return }
  @open_at = wanted
  @progress = if asked == :trial and drafting.corral is some(tried) {
    Progress(tried, is_trial: true)
  } else {
    reopened()
  }

  show(asked)
}

// Another tab may change the draft, and then these aren't its loads.
task end_stale_trial {
  run while @screen == :trial and drafting.corral != @start

  end_trial()
}

pub fn end_trial() {
  show(:workshop)
  router.return_to(@open_at.workshop_address())
}

pub fn want_these_loads() {
  drafting.want_loads_of(@attempt)
  end_trial()
}

fn show(next: Screen) {
  @screen = next
  if next != :workshop { drafting.put_tools_down() }
  clear_the_air()
}

fn save_score() {
  (title, finished) = (copy @puzzle.title, copy @attempt)
  slots.scores.change(it => it.record(title, finished))
}

pub fn press(post: Post) {
  if @held is not none { tie_to(post) } else if post is :llama(llama) { add_sack(llama) }
}

fn add_sack(llama: Size) {
  if @attempt.is_won() { return }
  before = copy @attempt.sacks
  waves = @progress.add_sack(llama) else {
    @remark = :out_of_reach(llama)
    return
  }

  playback.play(beats_of(@attempt.corral, before, llama, waves))
  finish(:sack(llama, waves))
  if @attempt.is_won() and @open_at is :corral(_) { save_score() }
}

pub fn pick_up(knot: Knot) {
  @held = knot

  // A hint stays up while it's being followed.
  if @remark.suggested_knot() == knot { return }
  @remark = if @attempt.corral.posts().any(post => can_tie_to(post)) {
    :holding
  } else {
    :no_takers
  }
}

// The knot goes back to where it's tied, which is no step.
pub fn let_go() {
  if @held.take() is not none { @remark = :advice }
}

pub fn can_tie_to(post: Post) -> Bool {
  knot = @held else return false
  @attempt.corral.refusal_of(Retying { rope: knot.rope, from: knot.post, to: post }) is none
}

pub fn tie_to(post: Post) {
  knot = @held else return
  let_go()
  if @attempt.corral.ropes[knot.rope].is_tied_to(post) { return }

  match @progress.retie(Retying { rope: knot.rope, from: knot.post, to: post }) {
    :refused(refusal) => @remark = :refused(refusal)
    :charged => finish(:retying(post))
    :corrected => finish(:correction(post))
    :rope_put_back => finish(:rope_put_back)
  }
}

pub fn undo_move() {
  if @progress.undo() { finish(:undo) } else { clear_the_air() }
}

pub fn start_over() {
  if @progress.start_over() { finish(:start_over) }
}

// Every step that changes the game ends here.
fn finish(step: Step) {
  // A sack's cascade waits its turn to be shown, and any other step cuts them all short.
  if step is not :sack(_, _) { clear_the_air() }
  @remark = step.remark()
  @news = step.news(@attempt)
  if step.may_displace_another_game() or not saved_games.is_displaced(@open_at) { save_game() }
}

fn save_game() {
  match saved_games.keep(@open_at, @progress.played) {
    :saved => unsaved_notice.withdraw()
    :refused(entry) => unsaved_notice.raise(entry)
    :only_a_trial => {}
  }
}

fn clear_the_air() {
  playback.skip_to_end()
  @held = none
  @remark = :advice
  @news = ""
}

pub action ask_for_hint() {
  restart if running

  if @attempt.is_won() or @attempt.is_trial { return }
  @held = none
  @remark = :thinking

  // The search holds up the page for a moment, so the herder first gets to say so. Anything that
  // the player does meanwhile changes the remark, and calls the hint off.
  await sleep(200ms)
  if @remark is not :thinking { return }

  // In a made corral it may take seconds, which is too long to hold up the page.
  hint = if @open_at is :made(_) {
    await aside.hint(copy @progress, @puzzle.par)
  } else {
    hint_for(copy @progress, @puzzle.par)
  }

  if @remark is :thinking { @remark = :hint(hint) }
}
