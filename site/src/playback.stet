// Plays a run on the map, beside the ghost of the perfect run, and calls each note as it's reached.
import icons { Icon }
import ../../share/car { section_length }
import ../../share/terms { Surface }
import ../../src/runs { Replay }
import ./course { Course }
import ./note_forms { Slip }
import ./road_map { MapPins, RoadMap, facing }
import ./timeline { Position, position_at }
import ./wording { clock, signed }

// A replay goes this many times as fast as the car did.
const pace = 4.0

pub view Playback(replay: Replay, surface: Surface) {
  var time = 0
  var is_playing = false
  live end = replay.run.total - replay.run.penalties()
  live position = position_at(replay.run, @time)
  live is_sliding = 0 < @time < @end and replay.run.splits[@position.section(replay.run)].has_slid()

  task play {
    run while @is_playing

    var last_frame = await Window.next_frame(), carried = 0.0
    while @time < @end {
      now = await Window.next_frame()

      // Frames are timed in milliseconds. A hidden tab gets none, so the gap is limited.
      carried += min(now - last_frame, 100.0) * pace / 10.0
      last_frame = now
      whole = carried.floor().to_int_clamped(0, @end)
      carried -= F64(whole)
      @time = min(@time + whole, @end)
    }

    @is_playing = false
  }

  fn play_or_pause() {
    if @time == @end { @time = 0 }
    @is_playing = not @is_playing
  }

  <div class="playback">
    <RoadMap pieces={replay.road.pieces} surface={surface}>
      view overlay(course) {
        <SkidMarks course={course} replay={replay}/>
        <MapPins course={course} notes={replay.notes}/>
        <Car
          class="ghost"
          transform={facing(course.at(position_at(replay.perfect, @time).distance))}
        />
        <Car
          class.is-sliding={@is_sliding}
          class="own"
          transform={facing(course.at(@position.distance))}
        />
      }
    </RoadMap>
    <div class="card dashboard">
      <Dials replay={replay} time={@time} position={@position}/>
      <div class="row controls">
        <button class="primary" on.click={play_or_pause()}>
          <Icon name={if @is_playing { icons.pause } else { icons.play }}/>
          if @is_playing { "Pause" } else { "Play" }
        </button>
        <input type="range" aria-label="Moment of the run" min="0" max={@end} value={edit @time}/>
      </div>
      <Calls replay={replay} distance={@position.distance}/>
    </div>
  </div>
}

view Dials(replay: Replay, time: Int, position: Position) {
  live reached = if time == 0 { 0 } else { position.section(replay.run) + 1 }
  live penalties = replay.run.splits[..@reached].sum(split => split.penalty)

  <div class="dials">
    <div><small>"Speed"</small><strong>"{position.speed}"</strong></div>
    <div><small>"Clock"</small><strong>{clock(time)}</strong></div>
    <div class.slid={@penalties > 0}>
      <small>"Penalties"</small><strong>{signed(@penalties)}</strong>
    </div>
  </div>
}

// The navigator's notes, with the latest one that the car has reached picked out.
view Calls(replay: Replay, distance: F64) {
  live latest = replay.notes.find_last_where(it => F64(it.note.at) <= distance)

  <ol class="calls" aria-label="Pace notes">
    for i, pinned in replay.notes {
      <li aria-current={if @latest == i { "true" }}>
        <Slip number={i + 1} note={pinned.note}/>
      </li>
    }
  </ol>
}

view SkidMarks(course: Course, replay: Replay) {
  for i, split in replay.run.splits if split.has_slid() key i {
    <polyline class="skid" points={course.line(i * section_length, (i + 1) * section_length)}/>
  }
}

view Car(...g) {
  <g ...>
    <g class="body">
      <rect x="-13" y="-7" width="26" height="14" rx="4"/>
      <path d="M2-5 7-4V4L2 5ZM-9-4-6-5V5L-9 4Z"/>
    </g>
  </g>
}
