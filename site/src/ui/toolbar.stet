// A button for each command.
import icons { Icon }
import ../play/commands { Order }
import ../play/sounds

pub view Toolbar() {
  <div class="toolbar">
    for order in Order.all {
      <button
        class="ghost small"
        aria-label={order.label}
        data-tip={order.label}
        data-tip-keys={order.keys.upper_ascii()}
        aria-pressed={if order == :mute { sounds.is_muted } else { none }}
        disabled={not commands.is_possible(order)}
        on.click={commands.carry_out(order)}
      >
        <Icon name={if order == :mute and sounds.is_muted { icons.volume_x } else { order.icon }}/>
        <span>{order.label}</span>
      </button>
    }
  </div>
}
