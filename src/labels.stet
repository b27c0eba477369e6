// Finds room on a drawing for the anchors' names, so that each one is read whole or not at all, and
// none covers the "!" that marks a *hazard*. That's a place where a string is too low over a
// walkway, or an extension lies on one.
import unicode
import extra/tui { Frame, Style }
import ./look

// A name, and the cell that it starts in.
pub data Label { text: Text, style: Style, column: Int, row: Int }

// Returns the column after its last letter.
fn Label.end(self) -> Int { @column + @text.size }

// Each mark is a column.
type Row { labels: List<Label> = [], marks: List<Int> = [] }
  // **Apart.** There's at least one cell between any two names.
  claim every i in 0..@labels.size {
    every j in 0..@labels.size {
      i == j
        or @labels[i].column + @labels[i].text.size < @labels[j].column
        or @labels[j].column + @labels[j].text.size < @labels[i].column
    }
  }
  // **Marks show.** No name is on a mark.
  claim every label in @labels {
    every mark in @marks {
      mark < label.column or mark >= label.column + label.text.size
    }
  }

pub type Layout {
  columns: Size,
  rows: List<Row>,
  // How many names had no room.
  hidden: Size = 0,
}
  // **Whole.** No name is cut by the frame's edge.
  claim every row in @rows {
    every label in row.labels {
      0 <= label.column and label.column + label.text.size <= @columns
    }
  }

// The names that are shown, and those that are counted as hidden.
pub spec fn Layout.total(self) -> Int { @rows.sum(row => row.labels.size) + @hidden }

// How many times a name is shown.
pub spec fn Layout.copies(self, text: Text) -> Int {
  @rows.sum(row => row.labels.count(label => label.text == text))
}

// Whether a name of this width would be cut by an edge, touch another or cover a mark.
spec fn Layout.is_blocked(self, column: Int, row: Int, width: Int) -> Bool {
  row < 0
    or row >= @rows.size
    or column < 0
    or column + width > @columns
    or (any other in @rows[row].labels {
      other.column - width <= column <= other.column + other.text.size
    })
    or any mark in @rows[row].marks { column <= mark < column + width }
}

// Whether a name is shown, or else has no room within two rows and six columns of its place.
spec fn Layout.has_tried(self, label: Label) -> Bool {
  @copies(label.text) >= 1 or every row in label.row - 2..=label.row + 2 {
    every column in label.column - 6..=label.column + 6 {
      @is_blocked(column, row, label.text.size)
    }
  }
}

// Whether each name that's shown is one of these, at most two rows and six columns from its place.
spec fn Layout.is_true_to(self, wanted: [Label]) -> Bool {
  every row in 0..@rows.size {
    every shown in @rows[row].labels {
      any label in wanted {
        label.text == shown.text
          and -2 <= row - label.row <= 2
          and -6 <= shown.column - label.column <= 6
      }
    }
  }
}

// Whether a cell has a mark, or else a name with a mark right beside it. That mark is on the frame,
// unless the name is as wide as the frame.
spec fn Layout.is_marked(self, column: Int, row: Int) -> Bool {
  0 <= row < @rows.size and any mark in @rows[row].marks {
    mark == column or any label in @rows[row].labels {
      end = label.column + label.text.size
      label.column <= column < end
        and (mark == label.column - 1 or mark == end)
        and (0 <= mark < @columns or label.text.size == @columns)
    }
  }
}

// Whether each mark is in one of these cells, or right beside the name that's there.
spec fn Layout.marks_only(self, hazards: [(Int, Int)]) -> Bool {
  every row, line in @rows {
    every mark in line.marks {
      any cell in hazards {
        cell.1 == row
          and (mark == cell.0 or any label in line.labels {
            end = label.column + label.text.size
            label.column <= cell.0 < end and (mark == label.column - 1 or mark == end)
          })
      }
    }
  }
}

fn Layout.new(size: (Size, Size)) -> Layout {
  Layout { columns: size.0, rows: List.filled(size.1, Row {}) }
}

// Whether a name of this width can start here. It needs a cell between it and the next, or W1 and
// O1 would read as W101.
fn Layout.has_room(self, column: Int, row: Int, width: Size) -> Bool {
  claim result == not @is_blocked(column, row, width)

  0 <= row < @rows.size
    and 0 <= column <= @columns - width
    and @rows[row].labels.all(other => other.end() < column or column + width < other.column)
    and @rows[row].marks.all(mark => not column <= mark < column + width)
}

// Returns false if there's no room for it there.
fn Layout.add(edit self, label: Label, column: Int, row: Int) -> Bool {
  claim every text: Text {
    @copies(text) == (old self).copies(text) + if result and text == label.text { 1 } else { 0 }
  }

  if not @has_room(column, row, label.text.size) { return false }
  @rows[row].labels.push(Label { ..label, column, row })
  true
}

// Marks a cell. If a name is there, the mark goes in the gap at that name's nearer end.
fn Layout.mark(edit self, column: Int, row: Int) {
  claim every text: Text { @copies(text) == (old self).copies(text) }

  edit line = @rows.get(row) else return  // A tiny terminal leaves the drawing no rows.
  name = line.labels.first_where(label => label.column <= column < label.end())
    else return line.marks.push_unique(column)
  (before, after) = (name.column - 1, name.end())
  goes_before = before >= 0 and (column - before <= after - column or after == @columns)
  line.marks.push_unique(if goes_before { before } else { after })
}

// How far a name on the plan may start from its anchor.
const max_columns_away = 6
const max_rows_away = 2

type Move { across: Int, down: Int }
  claim -max_columns_away <= @across <= max_columns_away
    and -max_rows_away <= @down <= max_rows_away

// No move is left out. That's checked as the program is built.
type Moves = List<Move>
  where every down in -2..=2 {
    every across in -6..=6 { it.any(move => move.across == across and move.down == down) }
  }

// The moves that a name may make, from the shortest to the longest. A cell is about twice as tall
// as it's wide.
const moves: Moves = shortest_moves_first()

fn shortest_moves_first() -> List<Move> {
  var all = List<Move>()
  for down in -max_rows_away..=max_rows_away {
    for across in -max_columns_away..=max_columns_away { all.push(Move { across, down }) }
  }

  all.sorted_by(move => (move.across.pow(2) + (2 * move.down).pow(2), move.down.abs()))
}

// Puts a name in the nearest free place, or else counts it as hidden.
fn Layout.add_near(edit self, label: Label) {
  claim @has_tried(label)
  claim if @copies(label.text) == 0 { @rows == old @rows }
  claim every other: Label {
    if (old self).has_tried(other) { @has_tried(other) }
  }

  claim every text: Text {
    (old self).copies(text)
      <= @copies(text)
      <= (old self).copies(text) + if text == label.text { 1 } else { 0 }
  }

  for at, move in moves {
    invariant identical(self, old self)
    invariant every tried in moves[..at] {
      @is_blocked(label.column + tried.across, label.row + tried.down, label.text.size)
    }

    if @add(label, label.column + move.across, label.row + move.down) { return }
  }

  prove every row in label.row - 2..=label.row + 2 {
    every column in label.column - 6..=label.column + 6 {
      moves.any(move => move.across == column - label.column and move.down == row - label.row)
    }
  }

  @hidden += 1
}

// Whether a name's place is on the frame, or so little past its right edge that it can move in.
spec fn can_fit(label: Label, size: (Size, Size)) -> Bool {
  0 <= label.row < size.1
    and label.text.size <= size.0
    and 0 <= label.column <= size.0 - label.text.size + 6
}

// Lays out the plan's names, and a mark for each cell in `hazards`. The `chosen` name is the last
// that would be hidden.
pub fn scatter(
  size: (Size, Size),
  wanted: [Label],
  hazards: [(Int, Int)],
  chosen: Size?,
) -> Layout {
  claim result.columns == size.0 and result.rows.size == size.1
  claim result.total() == wanted.size and result.is_true_to(wanted) and result.marks_only(hazards)
  claim every cell in hazards {
    if 0 <= cell.1 < size.1 { result.is_marked(cell.0, cell.1) }
  }

  // No name takes another's place in the count, and none is hidden while it has room.
  claim every text: Text {
    result.copies(text) <= wanted.count(label => label.text == text)
  }

  claim every label in wanted { result.has_tried(label) }
  claim if chosen is some(index) and can_fit(wanted[index], size) {
    result.copies(wanted[index].text) >= 1
  }

  // The chosen name goes first only if it has to, so that the others hold still as the cursor
  // moves.
  usual = scatter_after(none, size, wanted, hazards)
  if chosen is some(index) and not usual.shows(wanted[index].text) {
    return scatter_after(index, size, wanted, hazards)
  }

  usual
}

fn scatter_after(
  first: Size?,
  size: (Size, Size),
  wanted: [Label],
  hazards: [(Int, Int)],
) -> Layout {
  claim result.columns == size.0 and result.rows.size == size.1
  claim result.total() == wanted.size and result.is_true_to(wanted) and result.marks_only(hazards)
  claim every cell in hazards {
    if 0 <= cell.1 < size.1 { result.is_marked(cell.0, cell.1) }
  }

  claim every text: Text {
    result.copies(text) <= wanted.count(label => label.text == text)
  }

  claim every label in wanted { result.has_tried(label) }
  claim if first is some(index) and can_fit(wanted[index], size) {
    result.copies(wanted[index].text) >= 1
  }

  var layout = Layout.new(size), displaced = List<Size>()
  if first is some(index) {
    layout.add_near(wanted[index])
    prove if can_fit(wanted[index], size) and layout.copies(wanted[index].text) == 0 {
      label = wanted[index]
      not layout.is_blocked(min(label.column, size.0 - label.text.size), label.row, label.text.size)
    }
  }

  // No name moves until the marks, and all the names that can stay, have their places.
  for index, label in wanted {
    invariant layout.is_true_to(wanted)
      and layout.marks_only(hazards)
      and layout.rows.size == size.1
    invariant layout.total() + displaced.size
      == index + if first is some(at) and at >= index { 1 } else { 0 }
    invariant every text: Text {
      early = if first is some(pick) and pick >= index and wanted[pick].text == text {
        1
      } else {
        0
      }

      layout.copies(text) + displaced.count(other => wanted[other].text == text)
        <= wanted[..index].count(other => other.text == text) + early
    }

    invariant every done in 0..wanted.size {
      if done < index or first == done { displaced.has(done) or layout.has_tried(wanted[done]) }
    }

    invariant if first is some(pick) {
      layout.copies(wanted[pick].text) >= 1 or not can_fit(wanted[pick], size)
    }

    if first != index and not layout.add(label, label.column, label.row) { displaced.push(index) }
  }

  for at, (column, row) in hazards {
    invariant layout.is_true_to(wanted)
      and layout.marks_only(hazards)
      and layout.rows.size == size.1
    invariant every cell in hazards[..at] {
      if 0 <= cell.1 < size.1 { layout.is_marked(cell.0, cell.1) }
    }

    invariant every text: Text {
      layout.copies(text) + displaced.count(other => wanted[other].text == text)
        <= wanted.count(other => other.text == text)
    }

    invariant every index, label in wanted { displaced.has(index) or layout.has_tried(label) }
    invariant if first is some(pick) {
      layout.copies(wanted[pick].text) >= 1 or not can_fit(wanted[pick], size)
    }

    layout.mark(column, row)
  }

  for at, index in displaced {
    invariant layout.is_true_to(wanted)
      and layout.marks_only(hazards)
      and layout.rows.size == size.1
    invariant layout.total() + displaced.size - at == wanted.size
    invariant every cell in hazards {
      if 0 <= cell.1 < size.1 { layout.is_marked(cell.0, cell.1) }
    }

    invariant every text: Text {
      layout.copies(text) + displaced[at..].count(other => wanted[other].text == text)
        <= wanted.count(other => other.text == text)
    }

    invariant every other, label in wanted { displaced[at..].has(other) or layout.has_tried(label) }
    invariant if first is some(pick) {
      layout.copies(wanted[pick].text) >= 1 or not can_fit(wanted[pick], size)
    }

    layout.add_near(wanted[index])
  }

  layout
}

fn Layout.shows(self, text: Text) -> Bool {
  claim result == (@copies(text) >= 1)

  @rows.any(row => row.labels.any(label => label.text == text))
}

// The columns that these names take, with a space after each.
spec fn width_of(wanted: [Label], indexes: [Size]) -> Int {
  indexes.sum(index => (wanted.get(index)?.text.size else 0) + 1)
}

// Whether these are some of the names, in order, and any other is left out for want of room. If
// it's a chosen one, then other chosen ones took the room.
spec fn is_fair_share(kept: [Size], columns: Size, wanted: [Label], chosen: [Size]) -> Bool {
  (every i in 0..kept.size {
    kept[i] < wanted.size and every j in 0..i { kept[j] < kept[i] }
  })
    and every index, label in wanted {
      kept.has(index)
        or width_of(wanted, kept) + label.text.size > columns
          and if chosen.has(index) {
            width_of(wanted, kept.filter(other => chosen.has(other))) + label.text.size > columns
          }
    }
}

// Whether the bottom row reads as just these names, from left to right, and no other row has any.
spec fn Layout.reads_as(self, wanted: [Label], kept: [Size]) -> Bool {
  every row, line in @rows {
    line.labels.size == (if row == @rows.size - 1 { kept.size } else { 0 })
      and every at, label in line.labels {
        wanted.get(kept[at]) is some(own)
          and label.text == own.text
          and (at == 0 or line.labels[at - 1].column < label.column)
      }
  }
}

// **In order.** Whether the row shows a fair share of these names, in the order that they're in.
pub spec fn Layout.is_line_of(self, size: (Size, Size), wanted: [Label], chosen: [Size]) -> Bool {
  @columns == size.0 and @rows.size == size.1 and any kept: List<Size> {
    @reads_as(wanted, kept) and is_fair_share(kept, size.0, wanted, chosen)
  }
}

// Lays out the side view's names, which are all in one row. They keep their order, and move
// sideways as far as they need to. The `chosen` ones are the last that would be hidden.
pub fn line_up(size: (Size, Size), wanted: [Label], chosen: [Size]) -> Layout {
  require every label in wanted { label.row == size.1 - 1 }

  claim result.total() == wanted.size
  claim if size.1 > 0 { result.is_line_of(size, wanted, chosen) }

  var layout = Layout.new(size)
  kept = as_many_as_fit(size.0, wanted, chosen)
  layout.hidden = wanted.size - kept.size

  // Each name starts after the one before it, and early enough to leave room for those to come.
  var earliest = 0, latest = size.0 + 1 - kept.sum(index => wanted[index].text.size + 1)
  for at, index in kept {
    invariant layout.total() + kept.size - at == wanted.size
    invariant layout.columns == size.0 and layout.rows.size == size.1
    invariant layout.reads_as(wanted, kept[..at])
    invariant 0 <= earliest <= latest and latest + width_of(wanted, kept[at..]) == size.0 + 1
    invariant every line in layout.rows {
      line.marks.is_empty()
        and every placed in line.labels { placed.column + placed.text.size < earliest }
    }

    label = wanted[index]
    column = min(max(label.column, earliest), latest)
    if not layout.add(label, column, label.row) { layout.hidden += 1 }  // The frame has no rows.
    earliest = column + label.text.size + 1
    latest += label.text.size + 1
  }

  layout
}

// Returns the indexes of the names to show, in order. After the chosen ones, it keeps taking the
// name that's farthest from those it has, so that they're spread along the row, near their hooks.
fn as_many_as_fit(columns: Size, wanted: [Label], chosen: [Size]) -> List<Size> {
  claim is_fair_share(result, columns, wanted, chosen) and width_of(wanted, result) <= columns + 1

  var kept = List<Size>(), left = List.filled_by(wanted.size, index => Size(index)), used = 0
  loop {
    invariant used == width_of(wanted, kept) and used <= columns + 1
    invariant every index in kept + left { index < wanted.size }
    invariant every index: Size { kept.count_of(index) + left.count_of(index) <= 1 }
    invariant kept.all(index => chosen.has(index)) or left.all(index => not chosen.has(index))
    invariant every index, label in wanted {
      kept.has(index)
        or left.has(index)
        or used + label.text.size > columns
          and if chosen.has(index) {
            width_of(wanted, kept.filter(other => chosen.has(other))) + label.text.size > columns
          }
    }

    left.retain(index => used + wanted[index].text.size <= columns)
    next = left.find_max_by(index => {
      distance = kept.map(other => (wanted[other].column - wanted[index].column).abs()).min()
      (chosen.has(index), distance else 0)
    }) else return kept.sorted()

    used += wanted[left[next]].text.size + 1
    kept.push(left.remove(next))
  }
}

pub fn Layout.draw(self, edit frame: Frame) {
  for row, line in @rows {
    for label in line.labels { frame.put(label.column, row, label.text, label.style) }
    for column in line.marks { frame.put(column, row, "!", look.hazard) }
  }
}

// Returns the size of the drawing in a panel of this size.
pub fn inside_border(columns: Size, rows: Size) -> (Size, Size) {
  (max(columns - 2, 0), max(rows - 2, 0))
}

// Ends a panel's title with the count of hidden names, if there are any. The panel would cut a long
// title at its end, so this shortens the rest instead.
pub fn Layout.title(self, heading: Str) -> Text {
  if @hidden == 0 { return heading }
  count = ", {@hidden.with_noun("name", "names")} hidden"
  room = @columns - 2  // A title has a space on each side.
  unicode.truncate(heading, room - count.size) + count
}
