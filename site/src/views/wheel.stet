// A figure wheel seen from the side, with its digits round its rim and its flag beside it.
import math { tau }
import ../rules/column { Wheel }
import ./layout { Layout }

// `next` is the wheel as it will be after this click, and `fraction` is how far it has got.
pub view FigureWheel(layout: Layout, wheel: Wheel, next: Wheel, fraction: F64) {
  radius = layout.radius()
  height = layout.rim_height()
  turned = if next.digit == wheel.digit { 0.0 } else { fraction }
  last_in_sight = if turned > 0.0 { 2 } else { 1 }
  lift = lift_of(wheel) + (lift_of(next) - lift_of(wheel)) * fraction

  <Teeth layout={layout} from={-radius - 2.0} to={radius + 2.0} turned={turned}/>
  <rect class="rim" x={-radius} y={-height / 2.0} width={2.0 * radius} height={height} rx="3"/>
  for offset in -1..=last_in_sight {
    angle = (F64(offset) - turned) * tau / 10.0
    <text
      class="figure"
      class.reading={offset == 0}
      font-size={layout.figure_size()}
      fill-opacity={0.2 + 0.8 * (1.0 - (F64(offset) - turned).abs()).clamp(0.0, 1.0)}
      transform="translate({radius * angle.sin()} 0) scale({max(angle.cos(), 0.0)} 1)"
    >
      "{(wheel.digit + offset).floor_mod(10)}"
    </text>
  }
  <path
    class="flag"
    class.up={wheel.is_flagged}
    class.lit={lift > 0.5}
    d="M0 0V-20L15 -15L1.5 -10V0Z"
    transform="translate({radius + 3.0} {height * 0.4}) scale({min(height / 24.0, 1.3)}) rotate({75.0 * (1.0 - lift)}) scale({0.5 + 0.5 * lift})"
  />
}

fn lift_of(wheel: Wheel) -> F64 {
  if wheel.is_flagged { 1.0 } else { 0.0 }
}

// A gear seen edge on. Its teeth slide by a whole number of places in a click, so they never jump.
pub view Teeth(layout: Layout, from: F64, to: F64, turned: F64) {
  height = layout.teeth_height()
  y = (layout.rim_height() + height) / 2.0

  <rect class="gear" x={from} y={y - height / 2.0} width={to - from} height={height}/>
  <line
    class="teeth"
    x1={from}
    x2={to}
    y1={y}
    y2={y}
    stroke-width={height}
    stroke-dasharray="2 3"
    stroke-dashoffset={15.0 * turned}
  />
}
