// Draws a sheet to scale, with its parts and either the numbered cuts or the parts at fault. The
// picture's units are millimetres.
import ../../share/cut_list { Step }
import ../../share/geometry { Rect }
import ../../share/layouts { Layout, Part, Sheet, letter }
import ../../share/verdicts { judge }
import ./arrow_spots { ArrowSpot, arrow_spot }
import ./number_spots { NumberSpots, number_radius }
import ./paper { Paper, Point }
import ./part_labels { Line }

// `current_cut` shows the sheet as it is at that step, and `selected` is a part's id. The
// editor gives `all_ids`, which includes the parts that are only half typed. The others then keep
// their letters. No cuts are drawn until the layout `is_whole`.
pub view Drawing(
  layout: Layout,
  current_cut: Int? = none,
  selected: Int? = none,
  all_ids: List<Int> = [],
  is_whole: Bool = true,
) {
  live page = Paper(layout.sheet)
  live assessment = cut_list.assess(layout)
  live at_fault = @assessment.verdict.faults().flat_map(fault => fault.parts())
  live steps = if is_whole { @assessment.steps } else { List<Step>() }

  live spots = NumberSpots(@steps, layout.rects(), @page.unit)

  <svg
    class="drawing"
    viewBox="{@page.left} {@page.top} {@page.width} {@page.height}"
    role="img"
    aria-label="The sheet, with {layout.parts.size.with_noun("part", "parts")} and {@steps.size.with_noun("cut", "cuts")}"
  >
    <Rulers sheet={layout.sheet} unit={@page.unit}/>
    <Area class="sheet" place={layout.sheet.rect()}/>
    <Grain sheet={layout.sheet} unit={@page.unit}/>
    for position, part in layout.parts {
      <g class="part" class.at-fault={@at_fault.has(position)} class.selected={selected == part.id}>
        <Area place={part.rect()}/>
        <PartLabel part={part} position={all_ids.find(part.id) else position} unit={@page.unit}/>
        <GrainMark part={part} unit={@page.unit} numbers={@spots}/>
      </g>
    }
    // The cuts that are still to come are only hidden on a screen, so a printout has them all.
    reached = current_cut else @steps.size
    for step in @steps {
      <CutLine
        step={step}
        class.current={current_cut == step.number}
        class.to-come={step.number > reached}
      />
    }
    if current_cut is some(number) and @steps.get(number - 1) is some(step) {
      <Spotlight sheet={layout.sheet.rect()} piece={step.piece}/>
    }
    for step in @steps {
      spot = @spots.usual.get(step.number - 1) else continue
      on_phone = @spots.on_phone.get(step.number - 1) else continue
      <g
        class="cut-number"
        class.done={step.number < (current_cut else 0)}
        class.to-come={step.number > reached}
        style.--phone-x="{on_phone.x - spot.x}px"
        style.--phone-y="{on_phone.y - spot.y}px"
      >
        <circle cx={spot.x} cy={spot.y} r={@page.unit * number_radius}/>
        <text x={spot.x} y={spot.y} font-size={@page.unit * 1.7}>"{step.number}"</text>
      </g>
    }
  </svg>
}

pub view Thumbnail(layout: Layout) {
  live at_fault = judge(layout).faults().flat_map(fault => fault.parts())

  <svg
    class="thumbnail"
    viewBox="0 0 {F64(layout.sheet.length)} {F64(layout.sheet.width)}"
    aria-hidden="true"
  >
    <Area class="sheet" place={layout.sheet.rect()}/>
    for position, part in layout.parts {
      <g class="part" class.at-fault={@at_fault.has(position)}><Area place={part.rect()}/></g>
    }
  </svg>
}

view Area(place: Rect, ...rect) {
  <rect
    x={F64(place.left)}
    y={F64(place.top)}
    width={F64(place.length())}
    height={F64(place.width())}
    ...
  />
}

view Rulers(sheet: Sheet, unit: F64) {
  <g class="ruler" font-size={unit * 1.5}>
    for at in paper.ticks(sheet.length, sheet) key at.units {
      <line x1={F64(at)} x2={F64(at)} y1={-unit} y2="0"/>
      <text x={F64(at)} y={-2.2 * unit}>"{at}"</text>
    }
    for at in paper.ticks(sheet.width, sheet) key at.units {
      <line x1={-unit} x2="0" y1={F64(at)} y2={F64(at)}/>
      <text class="beside" x={-1.5 * unit} y={F64(at)}>"{at}"</text>
    }
  </g>
}

// The face grain runs along the sheet's length.
view Grain(sheet: Sheet, unit: F64) {
  (length, spacing) = (F64(sheet.length), F64(sheet.width) / 24.0)

  for line in 1..24 {
    (y, sway) = (F64(line) * spacing, min(unit * 2.0, spacing) * (F64(line) * 0.7).sin())
    <path
      class="grain"
      d="M 0 {y} Q {length * 0.25} {y + sway} {length * 0.55} {y} T {length} {y}"
    />
  }
}

// A part gets just its letter on a phone, or if it's too small for its name and size. The
// measurements are in part_labels.stet, so that the arrows go by the same ones.
view PartLabel(part: Part, position: Int, unit: F64) {
  Point { x, y } = paper.center(part.rect())
  (tag, size) = (letter(position), part.rect().size_text())

  if part_labels.has_room_for_name(part, unit) {
    <text
      class="name"
      x={x}
      y={y + unit * Line.title.middle}
      font-size={unit * Line.title.font_size}
    >
      "{tag} {part.name}"
    </text>
    <text x={x} y={y + unit * Line.size.middle} font-size={unit * Line.size.font_size}>{size}</text>
    if part_labels.has_room_for_grain_words(part, unit) {
      <text
        class="grain-words"
        x={x}
        y={y + unit * Line.grain.middle}
        font-size={unit * Line.grain.font_size}
      >
        {part.grain.label}
      </text>
    }
  } else {
    <text class="name" x={x} y={y} font-size={part_labels.letter_size(part, unit)}>{tag}</text>
  }
  <text class="on-phone" x={x} y={y} font-size={part_labels.phone_letter_size(part, unit)}>
    {tag}
  </text>
}

// An arrow along the side that has to follow the grain. "Either way" gets both.
view GrainMark(part: Part, unit: F64, numbers: NumberSpots) {
  ArrowSpot { middle, reach } = arrow_spot(part, unit, numbers) else return
  Point { x, y } = middle
  is_either = part.grain is :either_way

  <g class="grain-mark">
    <title>"Grain: {part.grain.label}"</title>
    if part.is_grain_right() {
      <Arrow class="along" x={x} y={y} dx={reach} dy={0.0}/>
    }
    if is_either or not part.is_grain_right() {
      <Arrow class="across" x={x} y={y} dx={0.0} dy={reach}/>
    }
  </g>
}

// It has a head at each end, and runs `dx` and `dy` each way from its middle.
view Arrow(x: F64, y: F64, dx: F64, dy: F64, ...path) {
  (plus, minus) = ((dx + dy) / 3.0, (dx - dy) / 3.0)

  <path
    d="M {x - dx} {y - dy} L {x + dx} {y + dy} m {-plus} {minus} l {plus} {-minus} l {-minus} {-plus} M {x - dx} {y - dy} m {plus} {-minus} l {-plus} {minus} l {minus} {plus}"
    ...
  />
}

view CutLine(step: Step, ...line) {
  (from, to) = (paper.along(step, 0.0), paper.along(step, 1.0))

  <line class="cut" x1={from.x} y1={from.y} x2={to.x} y2={to.y} .../>
}

// Fades all of the sheet but the piece that's on the saw.
view Spotlight(sheet: Rect, piece: Rect) {
  <path
    class="shade"
    d="M 0 0 H {F64(sheet.right)} V {F64(sheet.bottom)} H 0 Z M {F64(piece.left)} {F64(piece.top)} H {F64(piece.right)} V {F64(piece.bottom)} H {F64(piece.left)} Z"
  />
}
