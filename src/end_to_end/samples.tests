// The lines that the tests of several subjects run the tool on.

// Nothing here is random, so the whole report can be worked out by hand. Fit takes a minute, and
// each of its parts costs Cut 30 seconds and Pins two lots of 6. At 54 seconds, Fit would make 6 or
// 7 more in each shift.
pub const steady = """
  shift 1h
  buffer frames 2
  buffer pins 2
  station Cut
    starts
    cycle 30s
    gives frames
  station Pins
    starts
    cycle 6s
    gives pins
  station Fit
    takes frames
    takes 2 pins
    cycle 1m
    ships
  """

pub const gearbox: [u8] = embed "../../examples/gearbox.line"

// The example line, with these settings for its five buffers.
pub fn gearbox_with(settings: [Str]) -> Text {
  var text = "", at = 0
  for row in gearbox.utf8_lossy().lines() {
    if row.starts_with("#") { continue }  // Its commas would be taken for line breaks.
    text += row
    if row.starts_with("buffer") {
      text += " {settings[at]}"
      at += 1
    }

    text += "\n"
  }

  text
}

pub const press_trim_pack = """
  station Press, starts, cycle 20s, changeover every 6 parts for 90s, gives blanks
  station Trim, takes blanks, cycle 36s, gives trimmed
  station Pack, takes trimmed, cycle 10s, ships
  """
