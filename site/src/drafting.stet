// The draft in the workshop, and everything that its maker can do to it.
import extra/undo
import ./draft_words { loads_of, place_of }
import ./remarks { listed, name_of }
import ./rules/draft { Draft, Gate, Limit }
import ./rules/faults { corral_of, faults_of }
import ./rules/game { Game }
import ./rules/link { code_of, read_code }
import ./rules/llama { Load, Spot }
import ./rules/puzzle { Puzzle }
import ./rules/ropes { Post }
import ./rules/title { Title }
import ./slots

pub live draft = read_code(slots.draft_code.value) else Draft.empty(:one_spot)
pub live faults = faults_of(@draft)
pub live corral = corral_of(@draft)

var history = undo.History<Draft>.new()
var change_count = 0

// A title that's typed in one go is one change.
var is_typing_title = false
pub live can_undo = @history.can_undo()

// What a press on the field does.
pub table Tool | label: Str | help: Str {
  llamas       | "Llamas"   | "Press an empty spot to place a llama, or a llama to change it."
  ropes        | "Ropes"    | "Press two neighbors to rope them, or to remove their rope."
  cart         | "Cart"     | "Press an empty spot to move the cart there."
}

pub var tool = Tool.llamas

// The llama whose loads are being set, or the first end of a rope.
pub var chosen: Post? = none

pub live rope_start = if @tool == :ropes and @chosen is some(post) {
  @draft.spot(post)
} else {
  none
}

// The herder's answer to the latest press, such as why it did nothing.
pub var reply = ""

// What the latest step did, which is only for screen readers.
pub var news = ""

// Undo would otherwise erase what was done in the other tab.
task forget_steps {
  restart on slots.outside_draft_changes

  @history.clear()
  @change_count = 0
  let_go()
}

pub fn let_go() {
  @is_typing_title = false
  @chosen = none
  @reply = ""
}

// So that old news isn't read out again when the maker comes back.
pub fn put_tools_down() {
  let_go()
  @news = ""
}

pub fn answer(words: Str) { @reply = words }

pub fn pick_tool(picked: Tool) {
  @tool = picked
  let_go()
}

fn make_change(changed: Draft, report: Str) {
  @reply = ""
  if changed == @draft { return }
  @is_typing_title = false
  @history.record(@draft)
  @change_count += 1
  slots.draft_code.set(code_of(changed))

  // A screen reader only speaks when the text changes, so the number tells two like changes apart.
  @news = "Change {@change_count}. {report}"
}

pub fn undo_change() {
  var earlier = copy @draft
  if not @history.undo(edit earlier) { return }
  let_go()
  slots.draft_code.set(code_of(earlier))
  @news = "Change {@change_count} is undone."
  @change_count -= 1
}

pub fn start_empty(gate: Gate) {
  let_go()
  @tool = :llamas
  spots = if gate == :one_spot { "one spot" } else { "two spots" }
  make_change(Draft.empty(gate), "The field is empty, with {spots} at the gate.")
}

pub fn start_from(puzzle: Puzzle) {
  let_go()
  make_change(Draft.copy_of(puzzle), "The draft is a copy of {puzzle.title}.")
}

pub fn type_title(title: Title) {
  var changed = copy @draft
  changed.retitle(title)
  if changed == @draft { return }
  if @is_typing_title { return slots.draft_code.set(code_of(changed)) }
  make_change(changed, "The title is changed.")
  @is_typing_title = true
}

pub fn finish_title() { @is_typing_title = false }

pub fn press(spot: Spot) {
  @reply = ""
  post = @draft.post_at(spot) else return press_empty(spot)
  match @tool {
    :llamas if post != :cart => @chosen = post
    :llamas => @reply = "To move the cart, choose Cart first."
    :ropes => press_for_rope(post)
    :cart => @reply = "That spot is taken. The cart needs an empty one."
  }
}

fn press_empty(spot: Spot) {
  var changed = copy @draft
  match @tool {
    :llamas => {
      changed.place_llama(spot)
      newcomer = Post.llama(changed.herd.size - 1)
      make_change(changed, "{name_of(changed.herd, newcomer)} is placed at {place_of(spot)}.")
      @chosen = newcomer
    }
    :ropes => @reply = "There's nobody there to tie a rope to."
    :cart => {
      changed.move_cart(spot)
      make_change(changed, "The cart is moved to {place_of(spot)}.")
    }
  }
}

fn press_for_rope(post: Post) {
  first = @chosen.take() else {
    @chosen = post
    return
  }

  if first == post { return }
  var changed = copy @draft
  ends = "from {name_of(changed.herd, first)} to {name_of(changed.herd, post)}"
  match changed.toggle_rope(first, post) {
    :added => make_change(changed, "A rope is tied {ends}.")
    :removed => make_change(changed, "The rope {ends} is removed.")
    :not_neighbors => @reply = "A rope won't reach {ends}, since they aren't neighbors."
  }
}

pub fn remove_llama(at: Size) {
  var changed = copy @draft
  changed.remove_llama(at)
  let_go()
  make_change(changed, "{@draft.herd[at].name} is removed, with any ropes.")
}

pub fn set_loads(at: Size, limit: Limit, starts_with: Load, wants: Load) {
  var changed = copy @draft
  changed.set_loads(at, limit, starts_with, wants)
  make_change(changed, "{changed.herd[at].name} now {loads_of(changed.herd[at])}.")
}

pub fn want_loads_of(trial: Game) {
  var changed = copy @draft
  changed.want_loads_of(trial)
  wants = changed.herd.map(llama => "{llama.name} wants {llama.wants}")
  @news = "They want these loads already."
  make_change(changed, "{listed(wants)}.")
}
