// A puzzle about loading a roped herd of llamas. README.md has a map of the files.
import widgets/shortcuts
import widgets/tooltips
import ./board { Board }
import ./drafting
import ./help { Help }
import ./hinting
import ./keys { Shortcut }
import ./link_notices { DamagedLink, OpeningLink }
import ./masthead { Masthead }
import ./navigation
import ./panel { Panel }
import ./session
import ./trail_map { TrailMap }
import ./workshop { Workshop }

type Overlay = nothing | map | help

var overlay = Overlay.nothing
var listener = shortcuts.Listener()

fn run_shortcut(shortcut: Shortcut) {
  match shortcut {
    :map => @overlay = :map
    :help => @overlay = :help
    :undo if navigation.screen == :workshop => drafting.undo_change()
    :let_go if navigation.screen == :workshop => drafting.let_go()
    else => if navigation.is_playing { run_in_game(shortcut) }
  }
}

fn run_in_game(shortcut: Shortcut) {
  match shortcut {
    :undo => session.undo_move()
    :start_over => session.start_over()
    :hint => hinting.ask_for_hint()
    :let_go => session.let_go()
    :map | :help => {}
  }
}

view Page() {
  <div
    class="game"
    class.drafting={navigation.screen == :workshop}
    on.keydown={if @listener.press(event, keys.commands) is some(id) { run_shortcut(id) }}
  >
    <title>"{masthead.heading.title} · One Sack Too Many"</title>
    <Masthead on.map={@overlay = :map} on.help={@overlay = :help}/>
    <main>
      match navigation.screen {
        :game | :trial => <Board/>
        :opening => <OpeningLink/>
        :damaged_link => <DamagedLink/>
        :workshop => <Workshop/>
      }
    </main>
    if navigation.is_playing or navigation.screen == :workshop { <Panel/> }
    match @overlay {
      :nothing => {}
      :map => <TrailMap on.close={@overlay = :nothing}/>
      :help => <Help on.close={@overlay = :nothing}/>
    }
    <tooltips.Tooltips/>
  </div>
}
