// The buttons over the forest, and the keys that do the same.
import icons { Icon }
import widgets/shortcuts { Command, Listener }
import widgets/tooltips { Tooltips }
import ./game
import ./sound
import ./viewpoint

type Order = send_eagle | cry_eagle | look_closer | hurry | pause | listen

const commands: List<Command<Order>> = [
  Command { id: Order.send_eagle, label: "Send the eagle", keys: "e" },
  Command { id: Order.cry_eagle, label: "Cry eagle", keys: "c" },
  Command { id: Order.look_closer, label: "Look closer", keys: "z" },
  Command { id: Order.hurry, label: "Hurry time", keys: "f" },
  Command { id: Order.pause, label: "Pause", keys: "p" },
  Command { id: Order.listen, label: "Hear the calls", keys: "s" },
]

var listener = Listener()

pub fn press_key(event: KeyEvent) {
  order = @listener.press(event, commands) else return
  if event.repeat { return }

  match order {
    :send_eagle => game.send_eagle()
    :cry_eagle => game.cry_eagle()
    :look_closer => viewpoint.toggle_close_look()
    :hurry => game.toggle_pace(:hurried)
    :pause => game.toggle_pace(:paused)
    :listen => sound.toggle()
  }
}

pub view Controls() {
  <div class="controls">
    <button
      class="primary"
      data-tip="A raid on five flocks"
      data-tip-keys="E"
      on.click={game.send_eagle()}
    >
      <Icon name={icons.feather}/>"Send the eagle"
    </button>
    <button
      disabled={not game.can_cry_eagle}
      data-tip="A false alarm beside your bird"
      data-tip-keys="C"
      on.click={game.cry_eagle()}
    >
      <Icon name={icons.megaphone}/>"Cry eagle"
    </button>
    <Toggle
      label="Look closer"
      shortcut="Z"
      is_on={viewpoint.is_close}
      on.flip={viewpoint.toggle_close_look()}
    >
      <Icon name={icons.binoculars}/>
    </Toggle>
    <Toggle
      label="Hurry time"
      shortcut="F"
      is_on={game.pace == :hurried}
      on.flip={game.toggle_pace(:hurried)}
    >
      <Icon name={icons.fast_forward}/>
    </Toggle>
    <Toggle
      label="Pause"
      shortcut="P"
      is_on={game.pace == :paused}
      on.flip={game.toggle_pace(:paused)}
    >
      <Icon name={icons.pause}/>
    </Toggle>
    <Toggle label="Hear the calls" shortcut="S" is_on={sound.is_on} on.flip={sound.toggle()}>
      <Icon name={if sound.is_on { icons.volume_2 } else { icons.volume_x }}/>
    </Toggle>
    <Tooltips/>
  </div>
}

view Toggle(label: Str, shortcut: Str, is_on: Bool, children: view(), on.flip) {
  <button
    class="icon"
    aria-label={label}
    aria-pressed={is_on}
    data-tip={label}
    data-tip-keys={shortcut}
    on.click={on.flip()}
  >
    children()
  </button>
}

pub view Experiments() {
  <label class="experiment">
    <input
      type="checkbox"
      role="switch"
      checked={game.report.drongos_mimic}
      on.change={game.let_drongos_mimic(checked)}
    />
    "Ignored drongos mimic other voices"
  </label>
  <label class="experiment">
    <input
      type="checkbox"
      role="switch"
      checked={game.next_hunt is not none}
      on.change={game.let_eagle_hunt(checked)}
    />
    "The eagle hunts by itself"
  </label>
  <button class="small" on.click={game.start_over()}>"Start over"</button>
}
