// Reads the text that describes a line. README.md has the format.
import ./floor { Need }
import ./line { Breakdowns, Changeover, Count, Line, NamedBuffer, Percent, PositiveTime, Slots }
import ./line { Margin, Money, Station, Time, hour, max_count, max_time, minute, second }

pub data Mistake { line_number: Int, message: Text }

// A line of the file, split into words, without its comment.
type Statement { line_number: Int, keyword: Text, words: List<Text> }

// What a station's lines can say, with an example of each.
table Setting | example: Str {
  cycle       | "`cycle 42s`"
  variation   | "`variation 10%`"
  breaks      | "`breaks every 90m for 6m`"
  changeover  | "`changeover every 200 parts for 10m`"
  scrap       | "`scrap 2%`"
  rework      | "`rework 5%` or `rework 5% to BUFFER`"
  starts      | "`starts` by itself"
  takes       | "`takes BUFFER` or `takes 4 BUFFER`"
  gives       | "`gives BUFFER`"
  ships       | "`ships` by itself"
}

// A station's heading, and the settings below it.
type Section { heading: Statement, settings: List<(Setting, Statement)> = [] }

const default_shift = 8 * hour

pub fn parse(text: Str) -> Line {
  // On a line with costs, no slot is free.
  claim if succeeds and result.has_costs() {
    every buffer in result.buffers { buffer.cost is not none or buffer.max_slots == buffer.slots }
  }

  var shift: PositiveTime? = none, warmup: Time? = none, margin: Margin? = none
  var buffers = List<NamedBuffer>(), sections = List<Section>()
  var buffer_statements = List<Statement>(), given = Set<Text>()
  for statement in statements(text) {
    match statement.keyword {
      "shift" => shift = statement.positive_time(statement.only_value("8h", edit given))
      "warmup" => warmup = statement.time(statement.only_value("2h", edit given))
      "margin" => margin = statement.margin(statement.only_value("12.50", edit given))
      "buffer" => {
        buffers.push(read_buffer(statement, buffers))
        buffer_statements.push(statement)
      }
      "station" => sections.push(Section { heading: statement })
      else => {
        setting = Setting.from_name(statement.keyword) else fail statement.unknown_keyword()
        edit section = sections.last()
          else fail statement.mistake("`{setting.name}` belongs below a `station` line")
        section.settings.push((setting, statement))
      }
    }
  }

  var stations = List<Station>()
  for section in sections {
    station = read_station(section, buffers)
    if stations.any(other => other.name == station.name) {
      fail section.heading.mistake("there's already a station named {station.name}")
    }

    stations.push(station)
  }

  length = shift else default_shift
  parsed = Line { shift: length, warmup: warmup else length, stations, buffers, margin }
  if parsed.has_costs() and first_unpriced(buffers) is some(at) {
    fail buffer_statements[at].mistake(
      "{buffers[at].name} has room for more slots, and needs a `cost` since another buffer has one"
    )
  }

  parsed
}

fn first_unpriced(buffers: [NamedBuffer]) -> Size? {
  buffers.find_where(buffer => buffer.has_room() and buffer.cost is none)
}

fn statements(text: Str) -> List<Statement> {
  var found = List<Statement>()
  for at, source in text.trim_prefix("\u{FEFF}").lines() {
    var words: List<Text> = source.words().map(word => Text(word))
    if words.is_empty() or words[0].starts_with("#") { continue }

    // Only a # by itself begins a comment here, since "Press #2" is a likely name.
    if words.find("#") is some(comment) { words.truncate(comment) }
    statement = Statement { line_number: at + 1, keyword: words[0], words: words[1..] }
    if words.any(word => word.char_list().any(char => char.is_unsafe_to_print())) {
      fail statement.mistake("there's a control character in this line")
    }

    found.push(statement)
  }

  found
}

fn read_buffer(statement: Statement, earlier: [NamedBuffer]) -> NamedBuffer {
  expected = "expected `buffer NAME SLOTS`, "
    + "which `max SLOTS`, `cost PRICE` and `module SLOTS` may follow"
  [name, slots, ..] = statement.words else fail statement.mistake(expected)
  if earlier.any(buffer => buffer.name == name) {
    fail statement.mistake("there's already a buffer named {name}")
  }

  var buffer = NamedBuffer { name, slots: statement.slots(slots, least: 0) }, given = Set<Text>()
  for setting in statement.words[2..].chunks(2) {
    [keyword, value] = setting else fail statement.mistake(expected)
    if not given.add(keyword) {
      fail statement.mistake("`{keyword}` is given twice for {name}")
    }

    match keyword {
      "max" => buffer.max_slots = statement.slots(value, least: buffer.slots)
      "cost" => buffer.cost = statement.price(value)
      "module" => buffer.module = statement.slots(value, least: 1)
      else => fail statement.mistake(expected)
    }
  }

  buffer
}

fn read_station(section: Section, buffers: [NamedBuffer]) -> Station {
  heading = section.heading
  name = heading.words.join(" ")
  if name.is_empty() { fail heading.mistake("expected `station NAME`") }

  var station = Station { name, cycle: 1 }, given = Set<Setting>()  // A cycle is required below.
  for (setting, statement) in section.settings {
    if given.has(setting) and setting is not :takes {
      fail statement.mistake("`{setting.name}` is given twice for {name}")
    }

    given.add(setting)
    apply(edit station, setting, statement, buffers)
  }

  // The ends of the line are spelled out, so that a forgotten line can't make or ship free parts.
  if not given.has(:cycle) { fail heading.mistake("{name} needs a `cycle`") }
  if given.has(:starts) == given.has(:takes) {
    fail heading.mistake("{name} needs either `starts` or `takes`, and not both")
  }

  if given.has(:ships) == given.has(:gives) {
    fail heading.mistake("{name} needs either `gives` or `ships`, and not both")
  }

  if station.scrap.units + station.rework.units > Percent(100).units {
    fail heading.mistake("{name}'s scrap and rework add up to more than 100%")
  }

  station
}

fn apply(edit station: Station, setting: Setting, statement: Statement, buffers: [NamedBuffer]) {
  match (setting, statement.words[..]) {
    (:cycle, [time]) => station.cycle = statement.positive_time(time)
    (:variation, [share]) => station.variation = statement.percent(share)
    (:breaks, ["every", uptime, "for", repair]) => station.breakdowns = Breakdowns {
      uptime: statement.positive_time(uptime),
      repair: statement.positive_time(repair),
    }
    (
      :changeover,
      ["every", batch, "parts" | "part", "for", time],
    ) => station.changeover = Changeover {
      batch: statement.count(batch),
      time: statement.positive_time(time),
    }
    (:scrap, [share]) => station.scrap = statement.percent(share)
    (:rework, [share]) => station.rework = statement.percent(share)
    (:rework, [share, "to", name]) => {
      station.rework = statement.percent(share)
      station.rework_to = statement.buffer(name, buffers)
    }
    (:takes, [name]) => add_need(edit station, statement, statement.buffer(name, buffers), 1)
    (:takes, [count, name]) => {
      add_need(edit station, statement, statement.buffer(name, buffers), statement.count(count))
    }
    (:gives, [name]) => station.gives_to = statement.buffer(name, buffers)
    (:starts | :ships, []) => {}
    else => fail statement.mistake("expected {setting.example}")
  }
}

fn add_need(edit station: Station, statement: Statement, buffer: Size, count: Count) {
  if station.needs.any(need => need.buffer == buffer) {
    fail statement.mistake("{station.name} already takes from that buffer: give one count for it")
  }

  station.needs.push(Need { buffer, count })
}

fn Statement.mistake(self, message: Str) -> Mistake {
  Mistake { line_number: @line_number, message }
}

fn Statement.not_a(self, word: Str, wanted: Str) -> Mistake {
  @mistake("`{word}` isn't a {wanted}")
}

fn Statement.unknown_keyword(self) -> Mistake {
  settings = Setting.all.map(setting => setting.name).join(", ")
  @mistake("`{@keyword}` isn't one of shift, warmup, margin, buffer, station, {settings}")
}

// Returns the value of a statement that takes one, and that a file may give only once. `given` has
// the keywords of those that came before.
fn Statement.only_value(self, example: Str, edit given: Set<Text>) -> Text {
  [value] = @words else fail @mistake("expected `{@keyword} {example}`")
  if not given.add(@keyword) { fail @mistake("`{@keyword}` is given twice") }
  value
}

fn Statement.buffer(self, name: Str, buffers: [NamedBuffer]) -> Size {
  buffers.find_where(buffer => buffer.name == name)
    else fail @mistake("there's no buffer named {name}: add `buffer {name} SLOTS`")
}

fn Statement.slots(self, word: Str, least: Size) -> Slots {
  if word.to_int() is some(number) and least <= number <= max_count { return number }
  fail @not_a(word, "number of slots from {least.with_commas()} to {max_count.with_commas()}")
}

fn Statement.price(self, word: Str) -> Money {
  if word.to_int() is some(number) and Money.of(number) is some(price) { return price }
  fail @not_a(word, "whole price from 1 to {max_count.with_commas()}")
}

fn Statement.margin(self, word: Str) -> Margin {
  read_margin(word)
    else fail @not_a(word, "margin from 0.01 to {max_count.with_commas()}, with up to 2 decimals")
}

fn Statement.count(self, word: Str) -> Count {
  read_count(word) else fail @not_a(word, "number of parts from 1 to {max_count.with_commas()}")
}

fn Statement.percent(self, word: Str) -> Percent {
  read_percent(word) else fail @not_a(word, "percentage from 0% to 100%, with up to 4 decimals")
}

fn Statement.time(self, word: Str) -> Time {
  longest = (max_time / hour).with_commas()
  read_time(word)
    else fail @not_a(word, "time like 42s, 1.5m or 8h (at most {longest}h, and 3 decimals)")
}

fn Statement.positive_time(self, word: Str) -> PositiveTime {
  PositiveTime.of(@time(word)) else fail @mistake("a time here has to be more than zero")
}

type Thousandths = Decimal(3)

const time_units: List<(Text, Int)> = [("s", second), ("m", minute), ("h", hour)]

fn read_count(word: Str) -> Count? { Count.of(try word.to_int()) }

fn read_margin(word: Str) -> Margin? { Margin.of(try line.TwoPlaces.read(word)) }

fn read_percent(word: Str) -> Percent? {
  Percent.of(try line.FourPlaces.read(try word.strip_suffix("%")))
}

fn read_time(word: Str) -> Time? {
  (suffix, unit) = try time_units.first_where(((letter, _)) => word.ends_with(letter))
  amount = try Thousandths.read(word.trim_suffix(suffix))
  Time.of(try amount.units.checked_mul(unit / 1000))
}
