import ../../share/road { Kind }

test "every road fits on the map" (pieces: List<Piece>) {
  for point in Course(pieces).points {
    expect 50.0 < point.x < map_width - 50.0 and 50.0 < point.y < map_height - 50.0
  }
}

test "a bend ends up on the side that it's named for" {
  for kind in [Kind.left, Kind.right] {
    course = Course([Piece { id: 1, kind, length: 200, safe_speed: 60 }])
    (start, end) = (course.at(0.0), course.at(200.0))

    // On a screen y points down, so the cross product is positive for a turn to the right.
    ahead = course.at(10.0)
    cross = (ahead.x - start.x) * (end.y - start.y) - (ahead.y - start.y) * (end.x - start.x)
    expect (cross > 0.0) == (kind == :right)
  }
}
