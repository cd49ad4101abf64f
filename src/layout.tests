import ./helpers { read_line }

fn flaw_in(text: Str) -> Text {
  check(read_line(text.replace(":", ", cycle 1s,"))) catch flaw { return flaw.message }
  "none"
}

const start = "buffer a 2, station A: starts, gives a,"

test "a rework loop is a sound line, in any order and at any rate" {
  tester = "station T: takes a, ships, rework {each(0, 5)}% to r, buffer r 0,"
  repairer = "station R: takes r, gives a,"
  expect flaw_in(start + tester + repairer) == "none"
  expect flaw_in(repairer + tester + start) == "none"
}

test "every buffer needs a station on each side" {
  expect flaw_in("") == "there are no stations"
  expect flaw_in(start) == "no station takes parts from a"
  expect flaw_in("buffer a 1, station B: takes a, ships") == "no station puts parts into a"
}

test "an assembly's parts have to fit in their buffer" {
  expect flaw_in(start + "station B: takes 2 a, ships") == "none"
  expect flaw_in(start + "station B: takes 3 a, ships") == "B takes 3 from a, which holds only 2"
}

test "only a single part can be handed straight over" {
  no_slots = start.replace("a 2", "a 0")
  expect flaw_in(no_slots + "station B: takes a, ships") == "none"
  expect flaw_in(no_slots + "station B: takes 2 a, ships") == "B takes 2 from a, which holds only 0"
}

test "parts have to come from somewhere, and go somewhere" {
  expect flaw_in(start + "buffer b 1, station B: takes a, takes b, ships, rework 1% to b")
    == "B can never get all its parts from a station that `starts`"
  expect flaw_in(start + "station B: takes a, gives a")
    == "the good parts from A never reach a station that `ships`"
}
