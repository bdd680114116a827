// Speed against distance. Each screen draws the layers that its reader may see.
import ../../share/car { Reading, fastest, section_length, step_length }
import ../../share/notes { PinnedNote }
import ../../share/road { Piece, stretches }
import ../../share/run { Split }
import ./wording { meters }

const left = 44.0
const width = 740.0
const top = 36.0
const height = 180.0

// Where distances and speeds are drawn, for a road of this length.
pub data Scale { length: Int }

pub fn Scale.x(self, distance: F64) -> F64 { left + width * distance / F64(max(@length, 1)) }
pub fn Scale.y(self, speed: Int) -> F64 { top + height * F64(fastest - speed) / F64(fastest) }

// `layers` go over the grid and under the notes.
pub view SpeedChart(length: Int, label: Str, notes: [PinnedNote], layers: view(Scale)) {
  live scale = Scale { length }
  live tick = if length <= 1_000 { 100 } else { 500 }

  <div class="chart-box">
    <svg class="chart" viewBox="0 0 800 244" role="img" aria-label={label}>
      for speed in 50..=fastest by 50 {
        <path class="grid" d="M{left} {@scale.y(speed)}h{width}"/>
        <text class="speed-tick" x={left - 6.0} y={@scale.y(speed)}>"{speed}"</text>
      }
      for distance in List.filled_by(length.ceil_div(@tick), i => i * @tick) {
        <path class="grid" d="M{@scale.x(F64(distance))} {top}v{height + 4.0}"/>
        <text class="distance-tick" x={@scale.x(F64(distance))} y="234">{meters(distance)}</text>
      }
      layers(@scale)
      <path class="axis" d="M{left} {top + height}h{width}"/>
      for i, pinned in notes {
        <g transform="translate({@scale.x(F64(pinned.note.at)).to_fixed(1)} 14)">
          <path class="pin-line" d="M0 0V{top + height - 14.0}"/>
          <Pin number={i + 1}/>
        </g>
      }
    </svg>
  </div>
}

// A note's number, for a chart or a map.
pub view Pin(number: Int, ...g) {
  <g class="pin" ...>
    <circle r="10"/>
    <text>"{number}"</text>
  </g>
}

pub view SafeSpeeds(scale: Scale, pieces: [Piece]) {
  for i, stretch in stretches(pieces) key i {
    (from, to) = (scale.x(F64(stretch.from)), scale.x(F64(stretch.to)))
    y = scale.y(stretch.piece.safe_speed)
    <g class="safe kind-{stretch.piece.kind.name}">
      <rect x={from} y={y} width={to - from} height={top + height - y}/>
      <path d="M{from} {y}H{to}"/>
    </g>
  }
}

// A car's speed along the road. A ghost is one that's there for comparison.
pub view Trace(scale: Scale, readings: [Reading], is_ghost: Bool = false) {
  live points = List.filled_by(readings.size, i => {
    "{scale.x(F64(i * step_length)).to_fixed(1)},{scale.y(readings[i]).to_fixed(1)}"
  })

  <polyline class={if is_ghost { "ghost-trace" } else { "trace" }} points={@points.join(" ")}/>
}

pub view Slides(scale: Scale, splits: [Split]) {
  for i, split in splits if split.has_slid() key i {
    (from, to) = (scale.x(F64(i * section_length)), scale.x(F64((i + 1) * section_length)))
    <rect class="slide" x={from} y={top} width={to - from} height={height}/>
  }
}
