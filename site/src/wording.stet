// How distances and times are written.

pub fn meters(distance: Int) -> Text { "{distance.with_commas()} m" }

pub fn span(from: Int, to: Int) -> Text { "{from.with_commas()}–{meters(to)}" }

pub fn kilometers(length: Int) -> Text { "{length / 1_000}.{length % 1_000 / 100} km" }

expect span(900, 1_200) == "900–1,200 m"
expect kilometers(2_300) == "2.3 km" and kilometers(500) == "0.5 km"
