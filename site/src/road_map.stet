// A road from above, with a sign for each piece's safe speed.
import extra/zoomable { Zoomable }
import ../../share/notes { PinnedNote }
import ../../share/road { Piece, Stretch, length_of, stretches }
import ../../share/terms { Surface }
import ./course { Course, Point, map_height, map_width }
import ./speed_chart { Pin }

// `overlay` draws whatever goes on top of the road, such as notes or a car.
pub view RoadMap(pieces: [Piece], surface: Surface, overlay: view(Course)) {
  live course = Course(pieces)
  live placed = stretches(pieces)
  live length = length_of(pieces)

  <Zoomable label="Map of the road" class="map-frame on-{surface.name}">
    <svg
      class="map"
      viewBox="0 0 {map_width} {map_height}"
      role="img"
      aria-label="The road from above"
    >
      for i, tree in @course.trees() key i {
        <path class="tree" transform={placed_at(tree)} d="M0-13 6-3H3L9 6H-9L-3-3H-6Z"/>
      }
      for i, stretch in @placed key i { <Paving course={@course} stretch={stretch}/> }
      if @length > 0 {
        <Gate at={@course.at(0.0)} label="START" side={-1.0}/>
        <Gate at={@course.at(F64(@length))} label="FINISH" side={1.0}/>
      }
      for i, stretch in @placed key i { <Sign course={@course} stretch={stretch}/> }
      overlay(@course)
    </svg>
  </Zoomable>
}

pub view MapPins(course: Course, notes: [PinnedNote]) {
  for i, pinned in notes {
    <Pin number={i + 1} transform={placed_at(course.at(F64(pinned.note.at)))}/>
  }
}

// The `transform` that moves a drawing to a point, and leaves it upright.
pub fn placed_at(point: Point) -> Text { "translate({point.x.to_fixed(1)} {point.y.to_fixed(1)})" }

// The same, but the drawing's right-hand side points along the road.
pub fn facing(point: Point) -> Text { "{placed_at(point)} rotate({point.heading.to_fixed(1)})" }

view Paving(course: Course, stretch: Stretch) {
  live line = course.line(stretch.from, stretch.to)

  <g class="paving kind-{stretch.piece.kind.name}">
    <polyline class="verge" points={@line}/>
    <polyline class="curb" points={@line}/>
    <polyline class="lane" points={@line}/>
    <polyline class="center-line" points={@line}/>
  </g>
}

// A sign stands on the outside of a bend, where there's more room.
view Sign(course: Course, stretch: Stretch) {
  live middle = course.at(F64(stretch.from + stretch.to) / 2.0)
  live side = if stretch.piece.kind == :left { 28.0 } else { -28.0 }

  <g class="sign" transform={placed_at(@middle.aside(@side))}>
    <circle r="13"/>
    <text>"{stretch.piece.safe_speed}"</text>
  </g>
  if stretch.piece.kind == :crest {
    <g class="crest-sign" transform={placed_at(@middle.aside(26.0))}>
      <path d="M0-13 13 0 0 13-13 0Z"/>
      <path class="hump" d="M-7 3Q-4 3-3-1T0-4 3-1 7 3Z"/>
    </g>
  }
}

// `side` says whether the label comes before the line or after it.
view Gate(at: Point, label: Str, side: F64) {
  live beyond = Point { ..at, heading: at.heading - 90.0 }.aside(side * 30.0)

  <g class="gate">
    <path class="gate-line" transform={facing(at)} d="M0-12V12"/>
    <path class="gate-checks" transform={facing(at)} d="M0-12V12"/>
    <text transform={placed_at(@beyond)}>{label}</text>
  </g>
}
