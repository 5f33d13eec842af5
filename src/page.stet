// The page that the report of areas and the report of --heat share.
import unicode
import ./choice { Choice }
import ./columns { Columns }
import ./geometry { Area }
import ./labels
import ./plan { Room }
import ./shafts
import ./survey { Survey }

// The title and what's chosen go above the body, and the voids and wells below it.
pub fn render(title: Str, body: Str, rooms: [Room], survey: Survey, choice: Choice) -> Text {
  "{title}\n" + choice_note(rooms, choice) + body + shafts.render(rooms, survey, choice)
}

fn choice_note(rooms: [Room], choice: Choice) -> Text {
  :only(prefix) = choice else return ""
  "Only rooms that begin with '{prefix}': {rooms.count(room => choice.has(room))} of {rooms.size}.\n"
}

// Lines up the rows of all a page's tables together, and leaves a blank line below them.
pub fn tables(rows: [List<Text>]) -> Text {
  unicode.format_table(rows, [:left, :right, :right, :right, :right, :right]) + "\n"
}

// A blank row, and then the names of the columns.
pub fn heading(title: Text) -> List<List<Text>> {
  [[], [title, "walls", "floor", "ceiling", "windows", "total"]]
}

// A row for those columns. `cell` writes one figure.
pub fn row(label: Str, figures: Columns, cell: fn(i128) -> Text) -> List<Text> {
  in_order = [figures.walls, figures.floor, figures.ceiling, figures.windows, figures.total()]
  ["  {label}"] + in_order.map(figure => cell(figure))
}

pub fn area_cell(area: Area) -> Text {
  if area == 0 { "-" } else { labels.square_meters(area) }
}
