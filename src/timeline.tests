import ./samples { short_line }

test "the start and the end are just outside what shows" {
  expect from_counts([0, 0, 0, 5, 9, 2, 0, 0, 0], 4)
    == Timeline { start: 2, chosen: 4, specks: 5, end: 6 }
}

test "the specks begin at the last moment with 1%, even after a dry spell" {
  expect from_counts([0, 200, 2, 1, 1, 0], 1)?.specks == 2
  expect from_counts([0, 201, 2, 1, 1, 0], 1)?.specks == 1
  expect from_counts([0, 200, 1, 0, 2, 0, 1, 0, 0], 1)
    == Timeline { start: 0, chosen: 1, specks: 4, end: 7 }
}

test "a later dip or an unseen stroke doesn't move the end" {
  later = each("", "dip 30", "stroke\n20 5 5 0\n21 9 9 0")
  found = Timeline.find(script.parse(short_line + later), none) else panic("the line shows")
  expect (found.start, found.chosen, found.end) == (12, 240, 837)
}

test "if writing still shows when the time is up, that's the end" {
  writing = script.parse(short_line)
  expect Timeline.find(writing, 13) == Timeline { start: 12, chosen: 13, specks: 13, end: 13 }
  expect Timeline.find(writing, 836)?.end == 836
  expect Timeline.find(writing, each(837, 838, 10_368_000)) == Timeline.find(writing, none)
}

test "a stroke after the time is up doesn't count" {
  expect Timeline.find(script.parse("{short_line}dip 9\nstroke\n10 5 5 1\n11 55 35 1"), 1200)
    == Timeline.find(script.parse(short_line), none)
}

test "there's no timeline if nothing shows in time" {
  expect Timeline.find(script.parse(short_line), each(0, 12)) is none
  expect Timeline.find(script.parse("size 9 9\ndip 0\nstroke\n0 1 1 0\n1 8 8 0"), none) is none
}
