// The stone tank and its water, seen from above. It's the backdrop of the dial.
import math { tau }

// Each course of stones is narrower and darker than the one above it, so the wall seems to go down.
data Course { radius: F64, width: F64, lightness: Int }

const courses = [
  Course { radius: 281.0, width: 36.0, lightness: 27 },
  Course { radius: 253.0, width: 16.0, lightness: 17 },
  Course { radius: 238.5, width: 10.0, lightness: 12 },
  Course { radius: 229.0, width: 7.0, lightness: 9 },
]

const stones_in_course = 24
const mortar = 2.5

pub view Tank() {
  <defs>
    <radialGradient id="water" cx="45%" cy="40%" r="65%">
      <stop offset="0" stop-color="#11424d"/>
      <stop offset="0.6" stop-color="#0a2a34"/>
      <stop offset="1" stop-color="#04121a"/>
    </radialGradient>
    <linearGradient id="lamplight" x1="0.2" y1="0" x2="0.8" y2="1">
      <stop offset="0" stop-color="#ffe2b0" stop-opacity="0.16"/>
      <stop offset="0.45" stop-color="#ffe2b0" stop-opacity="0"/>
      <stop offset="1" stop-color="#020608" stop-opacity="0.5"/>
    </linearGradient>
    <clipPath id="surface"><circle r="225"/></clipPath>
  </defs>
  <circle r="300" fill="#05090b"/>
  for level, course in courses key level {
    for stone in 0..stones_in_course {
      <Stone course={course} level={level} position={stone}/>
    }
  }
  <circle r="300" fill="url(#lamplight)"/>
  <circle r="225" fill="url(#water)"/>
}

// A stone is one dash of a circle's outline. Its shade only has to look uneven.
view Stone(course: Course, level: Int, position: Int) {
  live around = tau * course.radius
  live weathering = (position * position * 7 + level * 5 + position) % 11

  <circle
    r={course.radius}
    fill="none"
    stroke="hsl({170 + @weathering * 4} 8% {course.lightness + @weathering / 2}%)"
    stroke-width={course.width}
    stroke-dasharray="{@around / F64(stones_in_course) - mortar} {@around}"
    transform="rotate({(F64(position) + F64(level + 1) / 2.0) * 360.0 / F64(stones_in_course)})"
  />
}
