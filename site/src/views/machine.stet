// The drawing of the engine.
import ../keys
import ../rules/figures
import ../workshop
import ./layout { Layout, plate_height }
import ./wheel { FigureWheel, Teeth }

live layout = Layout { columns: workshop.columns.size, wheels: workshop.settings.wheels }

pub view Machine() {
  (width, height) = (@layout.width(), @layout.height())

  <div class="machine" on.keydown={keys.keep_arrows(event)}>
    <svg
      viewBox="0 0 {width} {height}"
      role="img"
      aria-label="The engine"
      style.max-width="{width * 1.15}px"
      style.min-width="{width * 0.52}px"
    >
      <Metals/>
      <PlaceValues/>
      for order in 0..workshop.columns.size { <Axis order={order}/> }
      <rect class="plate" width={width} height={plate_height} rx="6"/>
      <rect class="plate" y={@layout.floor()} width={width} height={plate_height} rx="6"/>
      for order in 0..workshop.columns.size { <Engraving order={order}/> }
      <Warning/>
    </svg>
  </div>
}

// A column, with the gears that feed it and the arm that makes its carries.
view Axis(order: Int) {
  column = workshop.columns.get(order) else return
  next = workshop.next_columns.get(order) else return
  rod = @layout.radius() + @layout.gap() * 0.72
  is_adding = is_being_added_to(order)

  <g class="column" data-order={order} transform="translate({@layout.x(order)} 0)">
    <rect class="shaft" x="-5" width="10" y={plate_height} height={@layout.floor() - plate_height}/>
    if order + 1 < @layout.columns {
      <line class="rod" x1={rod} x2={rod} y1={plate_height} y2={@layout.floor()}/>
    }
    for level, wheel in column.wheels key level {
      coming = next.wheels[level]
      fraction = if coming == wheel { 0.0 } else { workshop.fraction }
      <g class="wheel {metal_at(level)}" transform="translate(0 {@layout.y(F64(level))})">
        if order + 1 < @layout.columns {
          is_meshed = is_adding and coming != wheel
          <g class="pinion" class.meshed={is_meshed}>
            <Teeth
              layout={@layout}
              from={2.0 - @layout.column_pitch() + @layout.radius()}
              to={-@layout.radius() - 2.0}
              turned={if is_meshed { -fraction } else { 0.0 }}
            />
          </g>
        }
        <FigureWheel layout={@layout} wheel={wheel} next={coming} fraction={fraction}/>
      </g>
    }
    if workshop.beat.stage is :carrying(half) and half.adds_to(order, @layout.columns) {
      level = F64(workshop.beat.click) + workshop.fraction
      <path
        class="arm"
        d="M5 -7V7H-3L-13 0L-3 -7Z"
        transform="translate({rod} {@layout.y(level)})"
      />
    }
  </g>
}

fn is_being_added_to(order: Int) -> Bool {
  workshop.beat.stage is :adding(half)
    and half.adds_to(order, @layout.columns)
    and not workshop.is_resting
}

// The wheels after the point are steel, and those that the printer rounds off are darker.
fn metal_at(level: Int) -> Literal {
  settings = workshop.settings
  if level >= settings.decimals { return "whole" }
  if level >= settings.decimals - settings.places { "decimal" } else { "unprinted" }
}

view Engraving(order: Int) {
  column = workshop.columns.get(order) else return
  units = column.reading(workshop.tabulation.is_signed[order])
  reading = figures.for_plate(units, workshop.settings.decimals)
  size = min(19.0, 1.45 * @layout.column_pitch() / F64(reading.char_count()))

  <g transform="translate({@layout.x(order)} {plate_height / 2.0})">
    <text class="name">{figures.column_name(order)}</text>
    <text class="total" y={@layout.floor()} font-size={size}>{reading}</text>
    if is_being_added_to(order) {
      <path
        class="arrow"
        d="M-14 -3H3V-8L14 0L3 8V3H-14Z"
        transform="translate({-@layout.column_pitch() / 2.0 - 6.0} 0)"
      />
    }
  </g>
}

// A spoiled result is marked on the engine as well as on the paper.
view Warning() {
  mark = workshop.row_on_wheels.mark

  if mark == :sound { return }

  <g class="alarm {mark.name}" transform="translate({@layout.width() - 40.0} {plate_height / 2.0})">
    <rect x="-35" y="-12" width="70" height="24" rx="12"/>
    <text>
      if mark == :overflowed { "overflow" } else { "drift" }
    </text>
  </g>
}

view PlaceValues() {
  decimals = workshop.settings.decimals
  right = @layout.width() - 6.0

  for level in 0..@layout.wheels {
    <text class="place" x={right} y={@layout.y(F64(level))}>
      "×{figures.place_value(level - decimals)}"
    </text>
  }
  if decimals > 0 {
    y = @layout.y(F64(decimals) - 0.575)
    <line class="point" x1="6" x2={right} y1={y} y2={y}/>
  }
}

view Metals() {
  <defs>
    <Polish id="brass" shadow="#4d3410" body="#c99b45" shine="#f7e2a6"/>
    <Polish id="ivory" shadow="#6b4e1c" body="#e3c583" shine="#fff4d2"/>
    <Polish id="steel" shadow="#3e474c" body="#b9c3c7" shine="#f4f8f9"/>
    <Polish id="iron" shadow="#252c30" body="#7d898f" shine="#aab5ba"/>
    <linearGradient id="plate" x2="0" y2="1">
      <stop offset="0" stop-color="#ecd08a"/>
      <stop offset="0.15" stop-color="#d3ab59"/>
      <stop offset="0.85" stop-color="#b88c3c"/>
      <stop offset="1" stop-color="#6f4f1a"/>
    </linearGradient>
  </defs>
}

// The light on a cylinder.
view Polish(id: Literal, shadow: Literal, body: Literal, shine: Literal) {
  <linearGradient id={id}>
    <stop offset="0" stop-color={shadow}/>
    <stop offset="0.22" stop-color={body}/>
    <stop offset="0.48" stop-color={shine}/>
    <stop offset="0.78" stop-color={body}/>
    <stop offset="1" stop-color={shadow}/>
  </linearGradient>
}
