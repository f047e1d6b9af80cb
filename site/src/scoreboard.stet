// The player's best results on the trail.
import ./destination { Destination }
import ./rules/game { Game }
import ./slots

pub live best = slots.scores.value

pub fn record(title: Str, finished: Game) { slots.scores.change(it => it.record(title, finished)) }

pub fn next_on_trail() -> Destination { :corral(@best.first_unfinished() else 0) }
