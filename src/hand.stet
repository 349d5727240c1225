// The calligrapher's hand: turns her timed points into smooth curves, and says what she does when.
import vectors { Vec2 }
import ./brush { Dab }
import ./dot
import ./script { Point, Script, Time }

// She lands to begin each mark, and a press is an instant when the pressure peaks. Those two matter
// only to a dot, as src/dot.stet explains.
pub type Action = dip | land(swath: F64) | press(Dab) | drag(Dab)

// Both lists are in order of time.
pub type Hand {
  curves: List<Curve>,
  dips: List<Time>,
  pub readonly finish_time: Time,  // the time of the last dip or the last point, whichever is later
}
  claim every curve in @curves { curve.to.time <= @finish_time }
  claim every dip in @dips { dip <= @finish_time }

// The way from one point of a stroke to the next, as a cubic with these tangents.
data Curve {
  from: Point,
  to: Point,
  leaving: Vec2<F64>,
  arriving: Vec2<F64>,
  swath: F64?,  // of the mark that begins here, if one does
  leaves_peak: Bool,
  reaches_peak: Bool,
}

pub fn Hand.new(script: Script) -> Hand {
  claim result.finish_time == last_time(script)

  Hand {
    curves: script.strokes.flat_map(stroke => curves_through(stroke)),
    dips: script.dips.sorted_by(time => time),
    finish_time: last_time(script),
  }
}

pub fn last_time(script: Script) -> Time {
  // Nothing that she wrote comes later.
  claim every dip in script.dips { dip <= result }
  claim every stroke in script.strokes {
    every point in stroke { point.time <= result }
  }

  // And she isn't kept waiting.
  claim result == 0.0
    or script.dips.any(dip => dip == result)
    or script.strokes.any(stroke => stroke.any(point => point.time == result))

  var last: Time = 0.0
  for dip in script.dips {
    if dip > last { last = dip }
  }

  for stroke in script.strokes {
    for point in stroke {
      if point.time > last { last = point.time }
    }
  }

  last
}

// What she does from `start` until just before `end`, in order.
pub fn Hand.actions(self, start: F64, end: F64) -> List<Action> {
  // Once she has finished, she does nothing more.
  claim if start > @finish_time { result.is_empty() }

  var actions = List<Action>(), now = start
  for dip in @dips[@dips.partition_point(time => time < start)..] {
    if dip >= end { break }
    @add_brushwork(edit actions, now, dip)
    actions.push(:dip)
    now = dip
  }

  @add_brushwork(edit actions, now, end)
  actions
}

// Dabs are this many pixels apart at most, so that a bristle leaves an unbroken line.
const longest_dab = 0.7

// Adds her landings, presses and drags, which is all that she does between dips.
fn Hand.add_brushwork(self, edit actions: List<Action>, start: F64, end: F64) {
  for curve in @curves[@curves.partition_point(each => each.to.time <= start)..] {
    if curve.from.time >= end { break }
    if curve.from.time >= start and curve.swath is some(swath) { actions.push(:land(swath)) }
    if start < end {
      curve.add_dabs(edit actions, curve.progress(start), curve.progress(end))
    }
  }
}

// Adds the presses and drags of the curve from `first` to `last`, where the whole is 0 to 1.
fn Curve.add_dabs(self, edit actions: List<Action>, first: F64, last: F64) {
  // No part of the curve goes twice as fast as a straight line would.
  most_travel = 2.0 * (@to.place() - @from.place()).length() * (last - first)
  count = 1 + ((most_travel / longest_dab).to_int() else panic("a script's numbers are finite"))
  stride = (last - first) / F64(count)

  if @leaves_peak and first == 0.0 { actions.push(press_at(@from)) }
  for index in 0..count {
    begin = first + stride * F64(index)
    middle = begin + stride / 2.0
    place = @place(middle)
    actions.push(:drag(Dab {
      x: place.x,
      y: place.y,
      pressure: @from.pressure + (@to.pressure - @from.pressure) * middle,
      travel: (@place(begin + stride) - @place(begin)).length(),
      seconds: stride * (@to.time - @from.time),
    }))
  }

  if @reaches_peak and last == 1.0 { actions.push(press_at(@to)) }
}

fn press_at(point: Point) -> Action {
  :press(Dab { x: point.x, y: point.y, pressure: point.pressure, travel: 0.0, seconds: 0.0 })
}

// 0 until the curve begins, and 1 once it has ended.
fn Curve.progress(self, time: F64) -> F64 {
  ((time - @from.time) / (@to.time - @from.time)).clamp(0.0, 1.0)
}

fn Curve.place(self, progress: F64) -> Vec2<F64> {
  rest = 1.0 - progress
  @from.place().mix(@to.place(), progress * progress * (3.0 - 2.0 * progress))
    + @leaving.scale(progress * rest * rest)
    - @arriving.scale(progress * progress * rest)
}

// Each tangent is scaled by its own curve's length, so a short curve after a long one doesn't
// overshoot, and a place that's given twice is a rest and a sharp corner.
fn curves_through(points: [Point]) -> List<Curve> {
  claim every index, curve in result {
    index + 1 < points.size and curve.to.time == points[index + 1].time
  }

  List.filled_by(points.size - 1, index => {
    length = (points[index + 1].place() - points[index].place()).length()
    Curve {
      from: points[index],
      to: points[index + 1],
      leaving: heading(points, index).scale(length),
      arriving: heading(points, index + 1).scale(length),
      swath: dot.swath_from(points, index),
      leaves_peak: dot.is_peak(points, index),
      reaches_peak: dot.is_peak(points, index + 1),
    }
  })
}

// A blend of the directions into a point and out of it. The curves on both sides share it, so they
// join smoothly.
fn heading(points: [Point], index: Int) -> Vec2<F64> {
  here = points[index].place()
  way_in = here - points[max(index - 1, 0)].place()
  way_out = points[min(index + 1, points.size - 1)].place() - here
  match (way_in.normalize(), way_out.normalize()) {
    (some(inward), some(outward)) =>
      inward.mix(outward, heading_weight(way_out.length(), way_in.length()))
    (some(only), none) | (none, some(only)) => only
    (none, none) => Vec2.zero()
  }
}

// A move's weight in the heading where it meets another. That's half, unless one is over eight
// times as long. A curve strays by up to a quarter of how far its tangents point sideways, so a
// weight of four times the ratio keeps the long move's bend within the short move's length.
fn heading_weight(length: F64, other: F64) -> F64 {
  if 8.0 * length < other { return 4.0 * length / other }
  if 8.0 * other < length { return 1.0 - 4.0 * other / length }
  0.5
}
