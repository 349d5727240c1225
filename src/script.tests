fn mistake_in(text: Str) -> Text {
  _ = parse(text) catch e { return "{e.line}: {e.message}" }
  "none"
}

test "reads every kind of line" {
  text = """
    # A comment, and then a blank line.

    size 200 100
    porosity 70
    warmth 12  # a cool morning
    seed 9
    brush 16
    bristles 50
    reach 300
    dip 2.5
    stroke
      0.5 10 20.5 0
      1 200 100 1
    dip 0
    """
  expect parse(text) == Script {
    width: 200,
    height: 100,
    porosity: 70,
    warmth: 12,
    seed: 9,
    brush_width: 16,
    bristles: 50,
    reach: 300,
    dips: [2.5, 0.0],
    strokes: [
      [
        Point { time: 0.5, x: 10.0, y: 20.5, pressure: 0.0 },
        Point { time: 1.0, x: 200.0, y: 100.0, pressure: 1.0 },
      ],
    ],
  }
}

expect parse("") == Script {}
expect parse("\u{feff}warmth\t5\r\n") == Script { warmth: 5 }

test "a number out of its range is refused" {
  expect mistake_in("size 0 5") == "1: the width must be a whole number from 1 to 8192"
  expect mistake_in("\nporosity 101") == "2: porosity must be a whole number from 0 to 100"
  expect mistake_in("warmth 2.5") == "1: warmth must be a whole number from 0 to 70"
  expect mistake_in("size 9 9\nstroke\n0 10 1 1") == "3: x must be a number from 0 to 9"
  expect mistake_in("stroke\n0 1 1 1.5") == "2: pressure must be a number from 0 to 1"
  expect mistake_in("dip {each("-1", "nan", "inf", "1e99", "soon")}")
    == "1: a time must be a number from 0 to 86400"
}

test "a line out of place is refused" {
  line = "stroke\n1 0 0 1\n2 5 5 1\n"
  expect mistake_in("0 1 1 1") == "1: a point needs a stroke line above it"
  expect mistake_in("seed 1\nseed 2") == "2: seed is given twice"
  expect mistake_in("{line}size 3 3") == "4: size must come before the strokes"
  expect mistake_in("{line}2 6 6 1") == "4: a point must be later than the one before it"
  expect mistake_in("{line}stroke\n1.9 0 0 1")
    == "5: a stroke can't begin until the one before it has ended"
  expect mistake_in("{line}stroke\n2 0 0 1\n3 0 0 1") == "none"
}

test "a line or a stroke that's incomplete is refused" {
  expect mistake_in("dip") == "1: expected dip TIME"
  expect mistake_in("stroke\n0 1 1") == "2: expected TIME X Y PRESSURE"
  expect mistake_in(each("size 3", "colour red", "stroke 1")).starts_with("1: expected size WIDTH")
  expect mistake_in(each("stroke", "stroke\n0 1 1 1", "stroke\nstroke\n0 1 1 1\n1 1 1 1"))
    == "1: a stroke needs two points; for a dot, give one place twice"
}

test "any text is either read or refused at one of its lines" (text: Text) {
  _ = parse(text) catch e {
    expect 1 <= e.line <= text.lines().size
    return
  }
}

test "a point may be anywhere on the stone, whichever side is longer" {
  (width, height) = each((3, 50), (50, 3))
  start = "size {width} {height}\nstroke\n0 0 0 0\n"
  expect mistake_in("{start}1 {width} {height} 1") == "none"
  expect mistake_in("{start}1 0 {height}.1 1") == "4: y must be a number from 0 to {height}"
}
