// The herder's verdict on the draft, which he works out while the maker carries on.
import ./aside
import ./drafting
import ./navigation
import ./rules/corral { Corral }
import ./rules/link { Made }
import ./rules/verdict { Verdict }

data Judged { corral: Corral, verdict: Verdict }

var latest: Judged? = none

// A verdict is kept with its corral, so that a late or an old one is never shown for another.
pub live verdict = if @latest is some(judged) and drafting.corral == judged.corral {
  judged.verdict
} else {
  none
}

pub live made = if @verdict is some(given) { Made(drafting.draft, given) } else { none }

task think {
  run while navigation.screen == :workshop and @verdict is none
  restart on drafting.corral

  corral = copy drafting.corral else return

  // The pause saves a search for each of several quick changes. It also lets him say that he's
  // thinking, without which a screen reader wouldn't repeat a verdict that hasn't changed.
  await sleep(200ms)
  found = await aside.verdict(corral)
  @latest = Judged { corral, verdict: found }
}
