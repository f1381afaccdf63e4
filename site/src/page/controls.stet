// The buttons over the forest, and the keys that do the same.
import icons { Drawing, Icon }
import widgets/shortcuts { Command, Listener }
import widgets/tooltips { Tooltips }
import ./game
import ./sound
import ./viewpoint

// The buttons, from left to right. A toggle shows just its icon, and has its label for a tip.
table Order   | label: Str       | shortcut: Str | icon: Drawing      | tip: Str? {
  send_eagle  | "Send the eagle" | "e"           | icons.feather      | "A raid on five flocks"
  cry_eagle   | "Cry eagle"      | "c"           | icons.megaphone    | "A false alarm beside your bird"
  look_closer | "Look closer"    | "z"           | icons.binoculars   | none
  hurry       | "Hurry time"     | "f"           | icons.fast_forward | none
  pause       | "Pause"          | "p"           | icons.pause        | none
  listen      | "Hear the calls" | "s"           | icons.volume_2     | none
}

fn carry_out(order: Order) {
  match order {
    :send_eagle => game.send_eagle()
    :cry_eagle => game.cry_eagle()
    :look_closer => viewpoint.toggle_close_look()
    :hurry => game.toggle_pace(:hurried)
    :pause => game.toggle_pace(:paused)
    :listen => sound.toggle()
  }
}

// This is none for a button that isn't a toggle.
fn is_on(order: Order) -> Bool? {
  match order {
    :send_eagle | :cry_eagle => none
    :look_closer => viewpoint.is_close
    :hurry => game.pace == :hurried
    :pause => game.pace == :paused
    :listen => sound.is_on
  }
}

const commands: List<Command<Order>> =
  Order.all.map(order => Command { id: order, label: order.label, keys: order.shortcut })

var listener = Listener()

pub fn press_key(event: KeyEvent) {
  order = @listener.press(event, commands) else return
  if not event.repeat { carry_out(order) }
}

pub view Controls() {
  <div class="controls">
    for order in Order.all { <Button order={order}/> }
    <Tooltips/>
  </div>
}

view Button(order: Order) {
  live is_toggle = is_on(order) is not none

  <button
    class.primary={order == :send_eagle}
    class.icon={@is_toggle}
    disabled={order == :cry_eagle and not game.can_cry_eagle}
    aria-label={if @is_toggle { order.label } else { none }}
    aria-pressed={is_on(order)}
    data-tip={order.tip else order.label}
    data-tip-keys={order.shortcut.upper_ascii()}
    on.click={carry_out(order)}
  >
    <Icon name={if order == :listen and not sound.is_on { icons.volume_x } else { order.icon }}/>
    if not @is_toggle { "{order.label}" }
  </button>
}

pub view Experiments() {
  <label class="experiment">
    <input
      type="checkbox"
      role="switch"
      checked={game.report.drongos_mimic}
      on.change={game.let_drongos_mimic(checked)}
    />
    "Ignored drongos mimic other voices"
  </label>
  <label class="experiment">
    <input
      type="checkbox"
      role="switch"
      checked={game.next_hunt is not none}
      on.change={game.let_eagle_hunt(checked)}
    />
    "The eagle hunts by itself"
  </label>
  <button class="small" on.click={game.start_over()}>"Start over"</button>
}
