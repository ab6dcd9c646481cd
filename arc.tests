import ./tests/helpers { between, highest, lowest, refusal_of }

test "an arc may cross angle 0" {
  span = between(350, 10)
  expect span == Arc(Turn.degrees(-10), Turn.degrees(20))
  expect span.start() == Turn.degrees(350) and span.end() == Turn.degrees(10)
  expect "{span}" == "1/18 of a turn from 35/36"
}

test "an arc has its start but not its end, on any lap" {
  degrees = each(0..360)
  angle = Turn.degrees(degrees + 360 * each(-2, 0, 1))
  expect between(350, 10).has(angle) == (degrees >= 350 or degrees < 10)
  expect between(90, 360).has(angle) == (degrees >= 90)
  expect between(45, 405).has(angle) and not between(45, 45).has(angle)
}

test "between is the whole circle only if it goes up by a turn or more" {
  expect between(0, 360).length() == Turn(1)
  expect between(-30, 700) == Arc(Turn.degrees(330), Turn(1))
  expect between(360, 0).length() == Turn(0)
  expect between(30, 30).length() == Turn(0)
  expect between(400, 10).length() == Turn.degrees(330)
}

test "a length outside 0 to 1 is refused" {
  length = each(Turn(-1, 360), Turn(361, 360))
  expect Arc(Turn(0), length) fails InvalidLength { .. }
}

test "ends with no common denominator are refused" {
  expect Arc(Turn(1, highest), Turn(1, 2)) fails FractionOverflow {}
  expect Arc.between(Turn(1, highest), Turn(1, 2)) fails FractionOverflow {}
}

test "between needs a common denominator even for the whole circle, which Arc can make" {
  start = Turn(1, highest)
  expect Arc.between(start, Turn(3, 2)) fails FractionOverflow {}
  expect Arc(start, Turn(1)).start() == start
}

test "the finest arcs don't overflow" {
  ticks = highest
  span = Arc(Turn(-1, ticks), Turn(ticks - 1, ticks))
  expect span.end() == Turn(ticks - 2, ticks)
  expect span.has(Turn(lowest)) and not span.has(span.end())
  expect Arc.between(Turn(lowest), Turn(1, ticks)).length() == Turn(1)
}

test "between reaches the end that it was given" (a: i16, b: u8, c: i16, d: u8) {
  from = Turn(a, Int(b) + 1)
  to = Turn(c, Int(d) + 1)
  span = Arc.between(from, to)
  expect span == Arc(from, span.length())
  if to.minus(from).is_less_than(Turn(1)) {
    expect span.end().minus(to).denominator == 1 and span.length() != Turn(1)
  } else {
    expect span.length() == Turn(1)
  }
}

test "a bad length is named, even if the start is too fine for it" {
  start = each(Turn(0), Turn(1, highest))
  expect refusal_of(() => Arc(start, Turn(3, 2)))
    == "an arc's length must be from 0 to 1 turn, but is 3/2"
}

test "whole circles are only equal if they start at the same angle, and so are empty arcs" {
  expect Arc(Turn(0), Turn(1)) != Arc(Turn(1, 4), Turn(1))
  expect Arc(Turn(0), Turn(0)) != Arc(Turn(1, 4), Turn(0))
  expect Arc(Turn(-3, 4), Turn(1)) == Arc(Turn(1, 4), Turn(1))
  expect "{Arc(Turn(-3, 4), Turn(1))}" == "1 of a turn from 1/4"
}
