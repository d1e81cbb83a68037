// The crank, inside a ring that shows which part of a turn does which work.
import math { tau }
import ../rules/cycle { Stage, clicks_in_turn, stages }
import ../rules/tabulation { turns_in_table }
import ../workshop

const ring_radius = 108.0

// Within this share of the dial's width from its middle, a small move would swing the crank wildly.
const hub_share = 0.08

pub view Dial() {
  // Only the last pointer to take hold turns the crank, so two fingers can't jerk it to and fro.
  var hand: Int? = none

  fn release(event: PointerEvent) {
    if @hand != event.id { return }
    @hand = none
    workshop.let_go()
  }

  <div
    class="dial"
    class.held={@hand is not none}
    role="slider"
    tabindex="0"
    aria-label="Crank"
    aria-valuemin="0"
    aria-valuemax={turns_in_table}
    aria-valuenow={workshop.turn}
    aria-valuetext="Turn {workshop.turn}, click {workshop.click}"
    on.keydown.up.prevent={workshop.aim(:forward, :click)}
    on.keydown.down.prevent={workshop.aim(:back, :click)}
    on.pointerdown={
      if event.button != 0 { return }
      @hand = event.id
      workshop.take_hold(bearing_of(event))
    }
    on.pointermove={if @hand == event.id { workshop.follow(bearing_of(event)) }}
    on.pointerup={release(event)}
    on.pointercancel={release(event)}
  >
    <svg viewBox="-120 -120 240 240" aria-hidden="true">
      for i, stage in stages key i { <Sector stage={stage}/> }
      <g
        class="crank"
        transform="rotate({(360.0 * workshop.crank.turns()).floor_mod(360.0).to_fixed(1)})"
      >
        <Handle/>
      </g>
      <circle class="hub" r="25"/>
      <text class="count" y="-4">"{workshop.turn}"</text>
      <text class="unit" y="13">
        if workshop.turn == 1 { "turn" } else { "turns" }
      </text>
      if workshop.crank.is_at_start() {
        <path class="hint" d="M26 -64A69 69 0 0 1 62 -30M62 -30l1 -12M62 -30l-11 -5"/>
      }
    </svg>
  </div>
}

fn bearing_of(event: PointerEvent) -> F64? {
  (east, north) = (event.x - event.width / 2.0, event.height / 2.0 - event.y)
  if east.hypot(north) <= hub_share * event.width { none } else { east.atan2(north) / tau }
}

pub table work_of(stage: Stage) -> Literal {
  :adding(_)   => "add"
  :carrying(_) => "carry"
  :printing    => "print"
}

view Sector(stage: Stage) {
  wheels = workshop.settings.wheels
  degrees_a_click = 360.0 / F64(clicks_in_turn(wheels))
  start = F64(stage.start(wheels)) * degrees_a_click
  span = F64(stage.clicks(wheels)) * degrees_a_click
  middle = start + span / 2.0

  <g
    class="sector {work_of(stage)}"
    class.current={workshop.beat.stage == stage and not workshop.is_resting}
  >
    <circle
      r={ring_radius}
      pathLength="360"
      stroke-dasharray="{span - 1.5} 360"
      transform="rotate({start - 89.25})"
    />
    <text
      transform="rotate({middle}) translate(0 {-ring_radius}) rotate({if 90.0 < middle < 270.0 { 180 } else { 0 }})"
      font-size={min(12.0, span * 0.72)}
    >
      {work_of(stage)}
    </text>
  </g>
}

view Handle() {
  <circle class="cogs" r="88" pathLength="96" stroke-dasharray="1 1"/>
  <circle class="tire" r="81"/>
  for spoke in 1..6 {
    <path class="spoke" d="M-5 0L-3 -78H3L5 0Z" transform="rotate({spoke * 60})"/>
  }
  <path class="lever" d="M-13 0L-8 -70H8L13 0Z"/>
  <path class="needle" d="M-6 -88L0 -100L6 -88Z"/>
  <circle class="knob" cy="-68" r="19"/>
  <circle class="cap" cy="-68" r="5"/>
}
