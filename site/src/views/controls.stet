// Buttons that turn the crank for you.
import icons { Icon }
import ../keys
import ../rules/crank { Direction, Stride }
import ../sound
import ../workshop

pub view Controls() {
  is_running = workshop.crank.motion == :running

  <div class="controls">
    <div class="strides">
      <StrideButton
        direction={:back}
        stride={:turn}
        label="Back a turn"
        icon={icons.chevrons_left}
      />
      <StrideButton
        direction={:back}
        stride={:click}
        label="Back a click"
        icon={icons.chevron_left}
      />
      <StrideButton
        direction={:forward}
        stride={:click}
        label="Forward a click"
        icon={icons.chevron_right}
      />
      <StrideButton
        direction={:forward}
        stride={:turn}
        label="Forward a turn"
        icon={icons.chevrons_right}
      />
    </div>
    <div class="motor">
      <button disabled={not workshop.crank.can_go(:back)} on.click={workshop.go_to(0)}>
        <Icon name={icons.rotate_ccw}/>"Rewind"
      </button>
      <button
        class="primary"
        disabled={not workshop.crank.can_go(:forward)}
        on.click={workshop.run_or_pause()}
      >
        <Icon name={if is_running { icons.pause } else { icons.play }}/>
        if is_running { "Pause" } else { "Run" }
      </button>
    </div>
    <label class="speed">
      <span>"Speed" <small>{pace(workshop.turns_a_second)}</small></span>
      <input
        aria-label="Speed"
        type="range"
        on.keydown={keys.keep_arrows(event)}
        min="0"
        max="7"
        value={workshop.speed}
        on.input={workshop.set_speed(value)}
      />
    </label>
    <label>
      <input
        type="checkbox"
        role="switch"
        checked={sound.is_on}
        on.change={sound.switch_to(checked)}
      />
      "Sound"
    </label>
  </div>
}

view StrideButton(direction: Direction, stride: Stride, label: Str, icon: icons.Drawing) {
  <button
    aria-label={label}
    data-tip={label}
    disabled={not workshop.crank.can_go(direction)}
    on.click={workshop.aim(direction, stride)}
  >
    <Icon name={icon}/>
  </button>
}

fn pace(turns_a_second: F64) -> Text {
  if turns_a_second > 1.0 {
    "{turns_a_second.to_fixed(0)} turns a second"
  } else {
    "{(1.0 / turns_a_second).to_fixed(0)} s a turn"
  }
}
