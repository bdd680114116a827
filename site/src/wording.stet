// How distances, times and pairs' names are written.
import ../../src/pairs { Crew }

pub fn meters(distance: Int) -> Text { "{distance.with_commas()} m" }

pub fn span(from: Int, to: Int) -> Text { "{from.with_commas()}–{meters(to)}" }

pub fn kilometers(length: Int) -> Text { "{length / 1_000}.{length % 1_000 / 100} km" }

// Times are in hundredths of a second, and are written in full, so that they add up on the screen.
pub fn seconds(time: Int) -> Text {
  sign = if time < 0 { "−" } else { "" }
  "{sign}{time.abs() / 100}.{(time.abs() % 100).zero_pad(2)}"
}

pub fn signed(time: Int) -> Text {
  if time > 0 { "+{seconds(time)}" } else { seconds(time) }
}

// A time as it's shown on a stage clock.
pub fn clock(time: Int) -> Text {
  "{time / 6_000}:{seconds(time % 6_000).pad_start(5, fill: '0')}"
}

// How far a pair is behind the leader.
pub fn behind(gap: Int) -> Text {
  if gap < 6_000 { "+{seconds(gap)}" } else { "+{clock(gap)}" }
}

pub fn crew_name(crew: Crew) -> Text {
  [crew.navigator, crew.driver].filter_map(player => player?.name).join(" & ")
}

expect seconds(5) == "0.05" and seconds(-130) == "−1.30"
expect clock(6_507) == "1:05.07" and clock(5_999) == "0:59.99"
expect behind(5_999) == "+59.99" and behind(6_000) == "+1:00.00"
expect span(900, 1_200) == "900–1,200 m"
expect kilometers(2_300) == "2.3 km" and kilometers(500) == "0.5 km"
