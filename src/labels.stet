// Finds room on a drawing for the anchors' names, so that each one is read whole or not at all, and
// none covers the "!" that marks a low place.
import unicode
import extra/tui { Frame, Style }
import ./look

// A name, and the cell that it starts in.
pub data Label { text: Text, style: Style, column: Int, row: Int }

// Returns the column after its last letter.
fn Label.end(self) -> Int { @column + @text.size }

// Each mark is a column.
type Row { labels: List<Label> = [], marks: List<Int> = [] }

pub type Layout {
  columns: Size,
  rows: List<Row>,
  // How many names had no room.
  pub readonly hidden: Size = 0,
}

fn Layout.new(size: (Size, Size)) -> Layout {
  Layout { columns: size.0, rows: List.filled(size.1, Row {}) }
}

// Whether a name of this width can start here. It needs a cell between it and the next, or W1 and
// O1 would read as W101.
fn Layout.has_room(self, column: Int, row: Int, width: Size) -> Bool {
  0 <= row < @rows.size
    and 0 <= column <= @columns - width
    and @rows[row].labels.all(other => other.end() < column or column + width < other.column)
    and @rows[row].marks.all(mark => not column <= mark < column + width)
}

// Returns false if there's no room for it there.
fn Layout.add(edit self, label: Label, column: Int, row: Int) -> Bool {
  if not @has_room(column, row, label.text.size) { return false }
  @rows[row].labels.push(Label { ..label, column, row })
  true
}

// Marks a cell. If a name is there, the mark goes in the gap at that name's nearer end.
fn Layout.mark(edit self, column: Int, row: Int) {
  edit line = @rows.get(row) else return  // A tiny terminal leaves the drawing no rows.
  name = line.labels.first_where(label => label.column <= column < label.end())
    else return line.marks.push_unique(column)
  (before, after) = (name.column - 1, name.end())
  goes_before = before >= 0 and (column - before <= after - column or after == @columns)
  line.marks.push_unique(if goes_before { before } else { after })
}

// How far a name on the plan may start from its anchor.
const max_columns_away = 6
const max_rows_away = 2

// The moves that a name may make, across and down, from the shortest to the longest. A cell is
// about twice as tall as it's wide.
const moves: List<(Int, Int)> = shortest_moves_first()

fn shortest_moves_first() -> List<(Int, Int)> {
  var all = List<(Int, Int)>()
  for down in -max_rows_away..=max_rows_away {
    for across in -max_columns_away..=max_columns_away { all.push((across, down)) }
  }

  all.sorted_by(((across, down)) => (across * across + 4 * down * down, down.abs()))
}

// Puts a name in the nearest free place, or else counts it as hidden.
fn Layout.add_near(edit self, label: Label) {
  for (across, down) in moves {
    if @add(label, label.column + across, label.row + down) { return }
  }

  @hidden += 1
}

// Lays out the plan's names, and a mark for each of the `low` cells. The `chosen` name is the last
// that would be hidden.
pub fn scatter(size: (Size, Size), wanted: [Label], low: [(Int, Int)], chosen: Size?) -> Layout {
  // The chosen name goes first only if it has to, so that the others hold still as the cursor
  // moves.
  usual = scatter_after(none, size, wanted, low)
  if chosen is some(index) and not usual.shows(wanted[index].text) {
    return scatter_after(index, size, wanted, low)
  }

  usual
}

fn scatter_after(first: Size?, size: (Size, Size), wanted: [Label], low: [(Int, Int)]) -> Layout {
  var layout = Layout.new(size), displaced = List<Size>()
  if first is some(index) { layout.add_near(wanted[index]) }

  // No name moves until the marks, and all the names that can stay, have their places.
  for index, label in wanted {
    if first != index and not layout.add(label, label.column, label.row) { displaced.push(index) }
  }

  for (column, row) in low { layout.mark(column, row) }
  for index in displaced { layout.add_near(wanted[index]) }
  layout
}

fn Layout.shows(self, text: Str) -> Bool {
  @rows.any(row => row.labels.any(label => label.text == text))
}

// Lays out the side view's names, which are all in one row. They keep their order, and move
// sideways as far as they need to. The `chosen` ones are the last that would be hidden.
pub fn line_up(size: (Size, Size), wanted: [Label], chosen: [Size]) -> Layout {
  var layout = Layout.new(size)
  kept = as_many_as_fit(size.0, wanted, chosen)
  layout.hidden = wanted.size - kept.size

  // Each name starts after the one before it, and early enough to leave room for those to come.
  var earliest = 0, latest = size.0 + 1 - kept.sum(index => wanted[index].text.size + 1)
  for index in kept {
    label = wanted[index]
    column = min(max(label.column, earliest), latest)
    if not layout.add(label, column, label.row) { layout.hidden += 1 }  // The frame has no rows.
    earliest = column + label.text.size + 1
    latest += label.text.size + 1
  }

  layout
}

// Returns the indexes of the names to show, in order. After the chosen ones, it keeps taking the
// name that's farthest from those it has, so that they're spread along the row, near their hooks.
fn as_many_as_fit(columns: Size, wanted: [Label], chosen: [Size]) -> List<Size> {
  var kept = List<Size>(), left = List.filled_by(wanted.size, index => index), used = 0
  loop {
    left.retain(index => used + wanted[index].text.size <= columns)
    next = left.find_max_by(index => {
      distance = kept.map(other => (wanted[other].column - wanted[index].column).abs()).min()
      (chosen.has(index), distance else 0)
    }) else return kept.sorted()

    used += wanted[left[next]].text.size + 1
    kept.push(left.remove(next))
  }
}

pub fn Layout.draw(self, edit frame: Frame) {
  for row, line in @rows {
    for label in line.labels { frame.put(label.column, row, label.text, label.style) }
    for column in line.marks { frame.put(column, row, "!", look.low_mark) }
  }
}

// Returns the size of the drawing in a panel of this size.
pub fn inside_border(columns: Size, rows: Size) -> (Size, Size) {
  (max(columns - 2, 0), max(rows - 2, 0))
}

// Ends a panel's title with the count of hidden names, if there are any. The panel would cut a long
// title at its end, so this shortens the rest instead.
pub fn Layout.title(self, heading: Str) -> Text {
  if @hidden == 0 { return heading }
  count = ", {@hidden.with_noun("name", "names")} hidden"
  room = @columns - 2  // A title has a space on each side.
  unicode.truncate(heading, room - count.size) + count
}
