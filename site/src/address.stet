// Reads what the page's address asks for. destination.stet writes addresses.
import router
import ./destination { Destination, corral_numbered, wild_numbered }
import ./scoreboard

// The code of a made corral, which comes before any puzzle that's named.
pub fn made_code() -> Text? { router.query("made") }

// An address that names no corral leads to the first one that's still to do.
pub fn named_puzzle() -> Destination {
  if wild_numbered(router.query("wild") else "") is some(wild) { return wild }
  corral_numbered(router.query("corral") else "") else scoreboard.next_on_trail()
}

pub fn is_in_workshop() -> Bool { router.query("workshop") is not none }
pub fn is_in_trial() -> Bool { router.query("workshop") == "trial" }
