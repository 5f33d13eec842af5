// Reads a plan's text. README.md describes the format.
import unicode
import ./geometry { Axis, Cuboid, Panel, Rect, Span }
import ./plan {
  Column, Environment, Facing, Mistake, Plan, Price, Room, RoomBox, Target, Temperature, Terrace,
  Thickness, ULine, UValue, Upgrade, Window, max_length,
}

type Statement =
  | thickness(Thickness)
  | ground(Int)
  | terrace(Terrace)
  | cover(Panel)
  | room(name: Text, is_heated: Bool)
  | box(Cuboid)
  | window(Panel)
  | temperature(Environment, Temperature)
  | room_temperature(Temperature)
  | u_line(ULine)
  | upgrade(Upgrade)

data BadLine { message: Text }

// The lines that have been read so far.
type Draft {
  thickness: Thickness? = none,
  ground: Int? = none,
  terraces: List<Terrace> = [],
  covers: List<(Panel, Int)> = [],  // each with its line
  rooms: List<Room> = [],
  lines_by_name: Map<Text, Int> = Map(),
  temperatures: Map<Environment, Temperature> = Map(),
  u_lines: List<ULine> = [],
  upgrades: List<Upgrade> = [],
  lines_by_upgrade: Map<Text, Int> = Map(),
}

pub fn parse(source: [u8]) -> Plan {
  // A line ends in LF, CR LF or a CR by itself.
  text = (source.strip_prefix("\u{feff}") else source).replace("\r\n", "\n").replace("\r", "\n")
  var draft = Draft {}, line = 0
  for bytes in text.split('\n') {
    line += 1
    trimmed = bytes.trim()
    if trimmed.is_empty() or trimmed.starts_with("#") { continue }
    draft.add(parse_statement(trimmed), line) catch e { fail Mistake { line, message: e.message } }
  }

  draft.finish()
}

fn Draft.add(edit self, take statement: Statement, line: Int) {
  match take statement {
    :thickness(thickness) => {
      if @thickness is not none { refuse("the thickness is already given") }
      @thickness = thickness
    }
    :ground(level) => {
      if @ground is not none { refuse("the whole site's ground level is already given") }
      @ground = level
    }
    :terrace(terrace) => @terraces.push(terrace)
    :cover(panel) => @covers.push((panel, line))
    :room(name, is_heated) => {
      if @lines_by_name.put(unicode.name_key(name), line) is some(earlier) {
        refuse("the room on line {earlier} has the same name")
      }

      @rooms.push(Room { name, is_heated, line })
    }
    :box(cuboid) => {
      edit room = @rooms.last() else refuse("a box has to come after its room")
      room.boxes.push(RoomBox { cuboid, line })
    }
    :window(panel) => {
      edit room = @rooms.last() else refuse("a window has to come after its room")
      room.windows.push(Window { panel, line })
    }
    :temperature(environment, temperature) => {
      if @temperatures.put(environment, temperature) is not none {
        refuse("the temperature for '{environment.name}' is already given")
      }
    }
    :room_temperature(temperature) => {
      edit room = @rooms.last() else refuse("a room's temperature has to come after its room")
      if room.temperature is not none { refuse("the temperature of {room.name} is already given") }
      room.temperature = temperature
    }
    :u_line(u_line) => @u_lines.push(u_line)
    :upgrade(upgrade) => {
      if @lines_by_upgrade.put(unicode.name_key(upgrade.name), line) is some(earlier) {
        refuse("the upgrade on line {earlier} has the same name")
      }

      @upgrades.push(upgrade)
    }
  }
}

fn Draft.finish(take self) -> Plan {
  thickness = @thickness else fail missing("thickness 40")
  if thickness == 0 and @covers.first() is some((_, line)) {
    fail Mistake { line, message: "a cover needs a thickness of more than 0" }
  }

  ground = @ground else fail missing("ground 0")
  if @rooms.is_empty() { fail missing("room heated Office") }
  if @rooms.first_where(room => room.boxes.is_empty()) is some(room) {
    fail Mistake { line: room.line, message: "{room.name} has no box" }
  }

  covers = @covers.map(((panel, _)) => panel)
  Plan {
    thickness,
    ground,
    terraces: @terraces,
    covers,
    rooms: @rooms,
    temperatures: @temperatures,
    u_lines: @u_lines,
    upgrades: @upgrades,
  }
}

fn missing(example: Str) -> Mistake {
  Mistake { line: none, message: "the plan needs a line such as '{example}'" }
}

fn refuse(message: Str) -> never { fail BadLine { message } }

fn parse_statement(bytes: [u8]) -> Statement {
  text = bytes.utf8() else refuse("the line isn't UTF-8")
  words = text.words().list()
  match words {
    ["thickness", length] =>
      :thickness(Thickness.of(parse_length(length)) else refuse("the thickness can't be negative"))
    ["ground", level] => :ground(parse_length(level))
    ["ground", level, "x", x, "y", y] =>
      :terrace(Terrace { rect: parse_rect(x, y), level: parse_length(level) })
    ["cover", "x", x, "y", y, "z", z] => :cover(parse_panel("cover", x, y, z))
    ["room", "heated", _, ..] => :room(parse_name(words[2..]), true)
    ["room", "unheated", _, ..] => :room(parse_name(words[2..]), false)
    ["box", "x", x, "y", y, "z", z] => :box(parse_cuboid(x, y, z))
    ["window", "x", x, "y", y, "z", z] => :window(parse_panel("window", x, y, z))
    ["temperature", degrees] => :room_temperature(parse_temperature(degrees))
    ["temperature", environment, degrees] =>
      :temperature(parse_environment(environment), parse_temperature(degrees))
    ["u", column, facing, u, ..] => :u_line(parse_u_line(column, facing, u, words[4..]))
    ["upgrade", column, facing, u, ..] => :upgrade(parse_upgrade(column, facing, u, words[4..]))
    else => refuse_form(words[0])
  }
}

fn refuse_form(keyword: Str) -> never { refuse("expected {usage(keyword)}") }

table usage(keyword: Str) -> Str {
  "thickness"   => "a line such as 'thickness 40'"
  "ground"      => "a line such as 'ground 0' or 'ground -150 x 0..900 y 0..600'"
  "cover"       => "a line such as 'cover x 0..800 y 0..600 z 310'"
  "room"        => "a line such as 'room heated Office' or 'room unheated Store'"
  "box"         => "a line such as 'box x 0..500 y 0..400 z 0..280'"
  "window"      => "a line such as 'window x 100..220 y 0 z 90..210'"
  "temperature" => "a line such as 'temperature outdoors -3.5' or 'temperature 16'"
  "u"           => "a line such as 'u walls outdoors 1.5', with any box at its end"
  "upgrade"     => "a line such as 'upgrade walls soil 0.2 price 60 Lining', with any box before 'price'"
  else          => "thickness, ground, cover, room, box, window, temperature, u or upgrade"
}

fn parse_u_line(column: Str, facing: Str, u: Str, rest: [Str]) -> ULine {
  (box, []) = parse_any_box(rest) else refuse_form("u")
  ULine { target: parse_target(column, facing, box), u: parse_u_value(u) }
}

fn parse_upgrade(column: Str, facing: Str, u: Str, rest: [Str]) -> Upgrade {
  (box, after_box) = parse_any_box(rest)
  ["price", price, _, ..] = after_box else refuse_form("upgrade")
  Upgrade {
    target: parse_target(column, facing, box),
    u: parse_u_value(u),
    price: parse_price(price),
    name: parse_upgrade_name(after_box[2..]),
  }
}

// The name is all that follows the price, so it would hide the rest of a price, or a late box.
fn parse_upgrade_name(words: [Str]) -> Text {
  name = parse_name(words)
  if words[0].size == 3 and is_digits(words[0]) {
    refuse(
      "'{words[0]}' looks like part of the price, so it can't begin the name. "
        + "Write a price with no spaces, as in 'price 1200', and a size with its unit, as in '200mm'"
    )
  }

  for at in 1..words.size {
    if Axis.from_name(words[at - 1]) is not none and looks_like_range(words[at]) {
      refuse(
        "'{words[at - 1]} {words[at]}' looks like part of a box, so it can't be in the name. "
          + "Write the box before 'price'"
      )
    }
  }

  name
}

// Even one that's backward or too long for a box.
fn looks_like_range(word: Str) -> Bool {
  (low, some(high)) = word.cut_text("..") else return false
  [low, high].all(end => is_digits(end.strip_prefix("-") else end.trim_prefix("+")))
}

fn is_digits(word: Str) -> Bool {
  not word.is_empty() and word.bytes.all(byte => byte.is_digit())
}

// The box that the words begin with, if any, and the words that are left.
fn parse_any_box(words: [Str]) -> (Cuboid?, [Str]) {
  ["x", x, "y", y, "z", z, ..] = words else return (none, words)
  (parse_cuboid(x, y, z), words[6..])
}

fn parse_target(column: Str, facing: Str, box: Cuboid?) -> Target {
  Target {
    column: Column.from_name(column)
      else refuse("'{column}' isn't walls, floor, ceiling or windows"),
    facing: Facing.from_name(facing) else refuse("'{facing}' isn't outdoors, soil, voids or rooms"),
    box,
  }
}

fn parse_environment(word: Str) -> Environment {
  Environment.from_name(word)
    else refuse("'{word}' isn't heated, unheated, outdoors, soil or voids")
}

fn parse_temperature(word: Str) -> Temperature {
  if parse_decimal(word, places: 1) is some(tenths)
      and Temperature.of(tenths) is some(temperature) {
    return temperature
  }

  refuse("'{word}' isn't a temperature from -99 to 99, with one decimal at most")
}

fn parse_u_value(word: Str) -> UValue {
  if parse_decimal(word, places: 3) is some(thousandths) and UValue.of(thousandths) is some(u) {
    return u
  }

  refuse("'{word}' isn't a U-value from 0.001 to 20, with three decimals at most")
}

fn parse_price(word: Str) -> Price {
  if word.to_int() is some(number) and Price.of(number) is some(price) { return price }
  refuse("'{word}' isn't a whole price from 1 to 1,000,000")
}

// Counts in units of the last place, so -3.5 with two places is -350.
fn parse_decimal(word: Str, places: Size) -> Int? {
  (whole, fraction) = word.cut('.')
  decimals = fraction else ""
  if whole.to_int() is none or word.ends_with(".") or decimals.size > places { return none }
  "{whole}{decimals.pad_end(places, '0')}".to_int()
}

fn parse_name(words: [Str]) -> Text {
  name = words.join(" ")
  if name.chars.any(c => c.is_unsafe_to_print()) { refuse("the name has a control character") }
  name
}

fn parse_panel(kind: Str, x: Str, y: Str, z: Str) -> Panel {
  match (x.contains(".."), y.contains(".."), z.contains("..")) {
    (false, true, true) => Panel { axis: :x, plane: parse_length(x), rect: parse_rect(y, z) }
    (true, false, true) => Panel { axis: :y, plane: parse_length(y), rect: parse_rect(x, z) }
    (true, true, false) => Panel { axis: :z, plane: parse_length(z), rect: parse_rect(x, y) }
    else => refuse("a {kind} is flat, so it has two ranges and one single number")
  }
}

fn parse_cuboid(x: Str, y: Str, z: Str) -> Cuboid {
  Cuboid { x: parse_span(x), y: parse_span(y), z: parse_span(z) }
}

fn parse_rect(u: Str, v: Str) -> Rect { Rect { u: parse_span(u), v: parse_span(v) } }

fn parse_span(word: Str) -> Span {
  (low, some(high)) = word.cut_text("..") else refuse("'{word}' isn't a range such as 0..500")
  Span.between(parse_length(low), parse_length(high))
    else refuse("the range {word} has to go from a lower number to a higher one")
}

fn parse_length(word: Str) -> Int {
  if word.to_int() is some(length) and -max_length <= length <= max_length { return length }
  limit = max_length.with_commas()
  refuse("'{word}' isn't a whole number of centimeters from -{limit} to {limit}")
}
