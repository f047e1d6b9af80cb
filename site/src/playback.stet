// Plays the beats of each move. The game itself never waits for them.
import ./beats { Beat }
import ./sound

// If the player gets further ahead than this, the picture skips forward.
const most_moves_behind = 5

pub data Showing { beat: Beat, milliseconds: Int }

pub var showing: Showing? = none
pub var beats_shown = 0
var waiting: List<Beat> = []

live moves_behind = @waiting.count(beat => beat.act == :handing)

pub fn play(move_beats: [Beat]) {
  if @moves_behind >= most_moves_behind { @waiting.clear() }
  @waiting.extend(move_beats)
  show_waiting()
}

pub fn skip_to_end() {
  show_waiting.stop()
  @waiting.clear()
  @showing = none
}

action show_waiting() {
  skip if running

  while not @waiting.is_empty() {
    beat = @waiting.remove(0)

    // The beats hurry when there are more moves to catch up on.
    milliseconds = beat.act.milliseconds / (1 + @moves_behind)
    @showing = Showing { beat, milliseconds }
    @beats_shown += 1
    sound.play_beat(beat)
    await sleep(Duration.from_ms(milliseconds))
  }

  @showing = none
}

// How many of this llama's sacks are in the air.
pub fn tossed_by(llama: Size) -> Int {
  now = @showing else return 0
  now.beat.tosses.count(toss => toss.from == llama)
}
