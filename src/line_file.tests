const full = """
  # Every kind of line.
  shift 7.5h
  warmup 0s

  station Press #2  # the old one
    starts
    cycle 4.25s
    variation 10%
    breaks every 1.5h for 6m
    changeover every 200 parts for 10m
    scrap 0.5%
    gives bolts
  buffer bolts 8
  buffer frames 0

  station Assemble
    takes 4 bolts
    takes frames
    cycle 1m
    rework 5% to frames
    ships
  """

test "every setting is read" {
  press = Station {
    name: "Press #2",
    cycle: 4_250_000,
    variation: 10,
    breakdowns: Breakdowns { uptime: 90 * minute, repair: 6 * minute },
    changeover: Changeover { batch: 200, time: 10 * minute },
    scrap: 0.5,
    gives_to: 0,
  }

  needs: List<Need> = [Need { buffer: 0, count: 4 }, Need { buffer: 1, count: 1 }]
  expect parse(full) == Line {
    shift: 450 * minute,
    warmup: 0,
    stations: [press, Station { name: "Assemble", cycle: minute, rework: 5, needs, rework_to: 1 }],
    buffers: [NamedBuffer { name: "bolts", slots: 8 }, NamedBuffer { name: "frames", slots: 0 }],
  }
}

test "a file from Notepad reads the same" {
  expect parse("\u{FEFF}" + full.replace("\n", "\r\n").replace("  ", "\t")) == parse(full)
}

test "a shift lasts eight hours, and the warm-up as long as a shift" {
  expect (parse("").shift, parse("").warmup) == (8 * hour, 8 * hour)
  expect parse("shift 6h").warmup == 6 * hour
}

// Returns the mistake that's reported after this edit to the full example.
fn after(old_text: Str, new_text: Str) -> Text {
  _ = parse(full.replace(old_text, new_text)) catch e { return "{e.line_number}: {e.message}" }
  "accepted"
}

test "a bad number is refused" {
  expect after("4.25s", each("4.25", "-1s", "0.0001s", "100001h", "9999999999999999h", "s", "4ms"))
    .contains("isn't a time like 42s")
  expect after("4.25s", "0s") == "7: a time here has to be more than zero"
  expect after("0.5%", each("0.5", "-1%", "101%")).contains("isn't a percentage")
  expect after("200", "0") == "10: `0` isn't a number of parts from 1 to 1,000,000,000"
  expect after("bolts 8", "bolts -1") == "13: `-1` isn't a number of slots from 0 to 1,000,000,000"
  expect after("rework 5%", "scrap 96%\nrework 5%")
    == "16: Assemble's scrap and rework add up to more than 100%"
}

test "scrap and rework may add up to exactly 100%" {
  expect after("rework 5%", "scrap 95%\nrework 5%") == "accepted"
}

test "a line that's missing, repeated or misspelled is refused" {
  expect after("cycle 1m", "") == "16: Assemble needs a `cycle`"
  expect after("starts", "") == "5: Press #2 needs either `starts` or `takes`, and not both"
  expect after("ships", "") == "16: Assemble needs either `gives` or `ships`, and not both"
  expect after("variation 10%", "cycle 3s") == "8: `cycle` is given twice for Press #2"
  expect after("warmup 0s", "shift 1h") == "3: `shift` is given twice"
  expect after("shift 7.5h", "warmup 1h") == "3: `warmup` is given twice"
  expect after("shift 7.5h", "shift") == "2: expected `shift 8h`"
  expect after("warmup 0s", "warmup 1h 2h") == "3: expected `warmup 2h`"
  expect after("station Assemble", "station") == "16: expected `station NAME`"
  expect after("warmup 0s", "cycle 1s") == "3: `cycle` belongs below a `station` line"
  expect after("for 6m", "6m") == "9: expected `breaks every 90m for 6m`"
  expect after("scrap", "scarp").starts_with("11: `scarp` isn't one of shift, warmup,")
}

test "names have to be clear" {
  expect after("takes frames", "takes frame")
    == "18: there's no buffer named frame: add `buffer frame SLOTS`"
  expect after("takes frames", "takes bolts").starts_with("18: Assemble already takes from")
  expect after("frames 0", "bolts 0") == "14: there's already a buffer named bolts"
  expect after("Assemble", "Press  #2") == "16: there's already a station named Press #2"
  expect after("Assemble", "\u{1B}[2J") == "16: there's a control character in this line"
}

test "damaged text is read or refused, and never panics" (at: u16, length: u8, inserted: Text) {
  start = Int(at) % full.size
  _ = parse(full[..start] + inserted + full[min(start + length % 8, full.size)..]) catch _ {
    return
  }
}

test "a buffer's max goes from its present slots to a billion" {
  most = each(8, 9, 1_000_000_000)
  expect parse("buffer max 8 max {most}  # by the door").buffers
    == [NamedBuffer { name: "max", slots: 8, max_slots: most }]

  word = each("7", "1000000001", "8.5", "many")
  expect after("bolts 8", "bolts 8 max {word}")
    == "13: `{word}` isn't a number of slots from 8 to 1,000,000,000"
}

test "a buffer's setting that's repeated, cut short or misspelled is refused" {
  expect after("bolts 8", "bolts 8 max 9 max 9") == "13: `max` is given twice for bolts"
  expect after("bolts 8", "bolts 8 cost 1 max 9 cost 1") == "13: `cost` is given twice for bolts"
  expect after("bolts 8", each("bolts 8 module 1 module 1", "bolts 8 module 4 cost 75 module 4"))
    == "13: `module` is given twice for bolts"
  expect after("bolts 8", "bolts 8 module").starts_with("13: expected `buffer NAME SLOTS`")
  expect after(
    "bolts 8",
    each("bolts", "bolts 8 max", "bolts 8 max 9 cost", "bolts 8 9", "bolts 8 most 9"),
  ).starts_with("13: expected `buffer NAME SLOTS`")
}

test "a cost goes from 1 to a billion, before or after the max" {
  cost = each(1, 1_000_000_000)
  expect parse(each("buffer a 2 max 5 cost {cost}", "buffer a 2 cost {cost} max 5")).buffers
    == [NamedBuffer { name: "a", slots: 2, max_slots: 5, cost }]

  word = each("0", "-1", "1000000001", "1.5", "1,000")
  expect after("bolts 8", "bolts 8 cost {word}")
    == "13: `{word}` isn't a whole price from 1 to 1,000,000,000"
}

test "a module goes from 1 to a billion, in any order, and needn't divide the slots or fit" {
  module = each(1, 4, 1_000_000_000)
  settings = each(
    "module {module} max 5 cost 7",
    "max 5 module {module} cost 7",
    "cost 7 max 5 module {module}",
  )
  expect parse("buffer a 2 {settings}").buffers
    == [NamedBuffer { name: "a", slots: 2, max_slots: 5, cost: 7, module }]
  expect parse("buffer a 2") == parse("buffer a 2 module 1")

  word = each("0", "-1", "1000000001", "1.5", "four")
  expect after("bolts 8", "bolts 8 module {word}")
    == "13: `{word}` isn't a number of slots from 1 to 1,000,000,000"
}

test "if any buffer has a cost, every buffer with room needs one" {
  expect after("bolts 8", each("bolts 8 cost 5", "bolts 8 max 8 cost 5"))
    == "14: frames has room for more slots, and needs a `cost` since another buffer has one"
  expect after("frames 0", "frames 0 cost 5").starts_with("13: bolts has room")
  expect after("8\nbuffer frames 0", "8 cost 5\nbuffer frames 0 max 1 {each("", "module 2")}")
    .starts_with("14: frames has")
  expect after("8\nbuffer frames 0", "8 cost 5\nbuffer frames 0 max 0") == "accepted"
}

test "a margin goes from 0.01 to a billion, and is given once, anywhere in the file" {
  expect parse("margin 0.01").margin == 0.01
  expect parse("margin 1000000000").margin == 1_000_000_000
  expect parse(full.replace("cycle 1m", "margin 12.5\ncycle 1m"))
    == Line { ..parse(full), margin: 12.5 }

  word = each("0", "-1", "0.015", "1000000000.01", "5%")
  expect after("warmup 0s", "margin {word}")
    == "3: `{word}` isn't a margin from 0.01 to 1,000,000,000, with up to 2 decimals"
  expect after("warmup 0s", each("margin", "margin 1 2")) == "3: expected `margin 12.50`"
  expect after("warmup 0s", "margin 1\nmargin 1") == "4: `margin` is given twice"
}
