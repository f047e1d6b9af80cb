// The workshop's controls, which take the place of the game's.
import icons { Icon }
import ./drafting { Tool }
import ./rules/llama { Llama, Load, Spot, highest_limit }

pub view Bench() {
  <div class="details">
    if drafting.tool == :llamas
        and drafting.chosen is some(:llama(at))
        and drafting.draft.herd.get(at) is some(llama) {
      <LlamaSettings at={at} llama={llama}/>
    } else {
      <p class="help">{drafting.tool.help}</p>
    }
  </div>
  <div class="controls">
    <button disabled={not drafting.can_undo} on.click={drafting.undo_change()}>
      <Icon name={icons.undo_2}/>"Undo"
    </button>
    <div class="segmented" role="group" aria-label="What to change">
      for tool in Tool.all {
        <button
          aria-pressed={tool == drafting.tool}
          aria-description={tool.help}
          on.click={drafting.pick_tool(tool)}
        >
          {tool.label}
        </button>
      }
    </div>
  </div>
}

view LlamaSettings(at: Size, llama: Llama) {
  (limit, starts_with, wants) = (llama.limit, llama.starts_with, llama.wants)

  <div
    class="settings"
    role="group"
    aria-label="Settings for {llama.name}"
    on.keydown.escape={focus_spot(llama.spot)}
  >
    <strong>{llama.name}</strong>
    <Count
      id="limit"
      label="Limit"
      count={limit}
      lowest={1}
      highest={highest_limit}
      on.pick={drafting.set_loads(at, value, starts_with, wants)}
    />
    <Count
      label="Starts with"
      count={starts_with}
      lowest={0}
      highest={limit}
      on.pick={drafting.set_loads(at, limit, value, wants)}
    />
    <Count
      label="Wants"
      count={wants}
      lowest={0}
      highest={limit}
      on.pick={drafting.set_loads(at, limit, starts_with, value)}
    />
    <button
      class="ghost icon"
      aria-label="Remove {llama.name}"
      data-tip="Remove {llama.name}"
      on.click={
        focus_spot(llama.spot)
        drafting.remove_llama(at)
      }
    >
      <Icon name={icons.trash}/>
    </button>
  </div>
}

view Count(label: Str, count: Load, lowest: Load, highest: Load, on.pick: Load, ...select) {
  <label>
    {label}
    <select value={count} on.change={on.pick(value)} ...>
      for choice in lowest..=highest { <option value={choice}>"{choice}"</option> }
    </select>
  </label>
}

fn focus_spot(spot: Spot) { Window.focus("spot-{spot.column}-{spot.row}") }
