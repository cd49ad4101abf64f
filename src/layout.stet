// Refuses a line whose stations and buffers don't connect up.
import ./line { Line, Station }

pub data Flaw { message: Text }

pub fn check(line: Line) {
  if line.stations.is_empty() { fail Flaw { message: "there are no stations" } }

  for at, buffer in line.buffers {
    if not line.stations.any(station => station.outlets().has(at)) {
      fail Flaw { message: "no station puts parts into {buffer.name}" }
    }

    if not line.stations.any(station => station.needs.any(need => need.buffer == at)) {
      fail Flaw { message: "no station takes parts from {buffer.name}" }
    }
  }

  for station in line.stations { check_room(line, station) }

  if first_unsupplied(line) is some(station) {
    fail Flaw { message: "{station.name} can never get all its parts from a station that `starts`" }
  }

  if first_dead_end(line) is some(station) {
    fail Flaw { message: "the good parts from {station.name} never reach a station that `ships`" }
  }
}

// A single part can be handed straight over, but several have to collect in the buffer.
fn check_room(line: Line, station: Station) {
  for need in station.needs {
    buffer = line.buffers[need.buffer]
    if need.count > max(buffer.slots, 1) {
      fail Flaw {
        message: "{station.name} takes {need.count} from {buffer.name}, which holds only {buffer.slots}",
      }
    }
  }
}

fn first_unsupplied(line: Line) -> read Station? {
  first_unreached(
    line,
    (station, reached) => station.needs.all(need => reached[need.buffer]),
    station => station.outlets(),
  )
}

fn first_dead_end(line: Line) -> read Station? {
  first_unreached(
    line,
    (station, reached) => if station.gives_to is some(buffer) { reached[buffer] } else { true },
    station => station.needs.map(need => need.buffer),
  )
}

// Spreads a mark along the line, from each station that's reached to the buffers that it leads to.
fn first_unreached(
  line: Line,
  is_reached: fn(Station, [Bool]) -> Bool,
  leads_to: fn(Station) -> List<Size>,
) -> read Station? {
  var reached = line.buffers.map(_ => false)
  loop {
    before = reached.count(is_marked => is_marked)
    for station in line.stations {
      if not is_reached(station, reached) { continue }
      for buffer in leads_to(station) { reached[buffer] = true }
    }

    if reached.count(is_marked => is_marked) == before { break }
  }

  line.stations.first_where(station => not is_reached(station, reached))
}
