// Places on a round face whose center is the origin. An hour is a twelfth of the way round,
// clockwise from the top, so each pitch is at its own hour.
import math { tau }

import ./cards { Pitch }

pub data Point { x: F64, y: F64 }

pub fn point_at(hour: F64, radius: F64) -> Point {
  angle = hour * tau / 12.0
  Point { x: radius * angle.sin(), y: -radius * angle.cos() }
}

pub fn Point.pair(self) -> Text { "{whole(@x)},{whole(@y)}" }

pub fn Point.translation(self) -> Text { "translate({@pair()})" }

fn whole(length: F64) -> Int { length.round().to_int() else panic("a point isn't finite") }

// The `points` of a polygon with a corner at each of these pitches.
pub fn corners(pitches: [Pitch], radius: F64) -> Text {
  pitches.map(pitch => point_at(F64(pitch), radius).pair()).join(" ")
}

expect corners([0, 3, 7], 100.0) == "0,-100 100,0 -50,87"

// The hour that's midway between two neighboring pitches.
pub fn hour_between(pitch: Pitch, neighbor: Pitch) -> F64 {
  F64(pitch) + if (pitch + 1) % 12 == neighbor { 0.5 } else { -0.5 }
}

expect hour_between(11, 0) == 11.5 and hour_between(0, 11) == -0.5

// The `points` of a jagged line that runs round the face, for an hour, centered on this one.
pub fn crack(hour: F64, radius: F64) -> Text {
  swings = [0.0, 0.0, 9.0, -9.0, 9.0, -9.0, 9.0, 0.0, 0.0]
  List.filled_by(9, i => point_at(hour - 0.4 + 0.1 * F64(i), radius + swings[i]).pair()).join(" ")
}
