// Which screen is shown. It follows the address, and opens the game that goes with it.
import router
import ./address
import ./aside
import ./destination { Destination }
import ./drafting
import ./rules/faults { corral_of }
import ./rules/link { Made, read_code }
import ./session

// A link's corral is judged before it opens.
pub type Screen = game | opening | damaged_link | workshop | trial

pub var screen = first_screen()
pub live is_playing = @screen is :game | :trial

// The session begins with the named puzzle's own game, which mustn't be shown as a trial. So a
// trial's address begins in the workshop, and `follow_address` opens the trial from there.
fn first_screen() -> Screen {
  if address.made_code() is not none { return :opening }
  if address.is_in_workshop() { :workshop } else { :game }
}

// A draft with a fault has no corral to try.
fn asked_screen() -> Screen {
  if address.is_in_trial() and drafting.corral is not none { return :trial }
  if address.is_in_workshop() { :workshop } else { :game }
}

task follow_address {
  restart on router.url

  found = if address.made_code() is some(code) {
    await linked(code)
  } else {
    address.named_puzzle()
  }

  wanted = found else return show(:damaged_link)
  asked = asked_screen()
  router.replace(match asked {
    :workshop => wanted.workshop_address()
    :trial => wanted.trial_address()
    else => wanted.address()
  })

  if wanted == session.open_at and asked == @screen { return }
  if asked == :trial and drafting.corral is some(tried) {
    session.open_trial(tried, wanted)
  } else {
    session.open(wanted)
  }

  show(asked)
}

// Returns none if the code can't be read, or its corral wouldn't get a link.
fn linked(code: Str) -> Destination? {
  draft = try read_code(code)
  if session.open_at is :made(open) and open.draft == draft { return session.open_at }

  corral = try corral_of(draft)
  show(:opening)
  :made(try Made(draft, await aside.verdict(corral)))
}

fn show(next: Screen) {
  @screen = next
  if next != :workshop { drafting.put_tools_down() }
  session.clear_the_air()
}

// Another tab may change the draft, and then these aren't its loads.
task end_stale_trial {
  run while @screen == :trial and drafting.corral != session.start

  end_trial()
}

pub fn end_trial() {
  show(:workshop)
  router.return_to(session.open_at.workshop_address())
}

pub fn want_these_loads() {
  drafting.want_loads_of(session.attempt)
  end_trial()
}
