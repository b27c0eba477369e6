// Runs the view with no terminal, for the tests of each screen.
import extra/term_ui as ui
import extra/tui { Frame }
import ./app { App }
import ./sheet
import ./view

pub const up = "\x1b[A"
pub const down = "\x1b[B"
pub const right = "\x1b[C"
pub const left = "\x1b[D"

pub const shift_down = "\x1b[1;2B"
pub const shift_right = "\x1b[1;2C"
pub const shift_tab = "\x1b[Z"
pub const escape = "\x1b"

pub const backspace = "\x7f"
pub const page_up = "\x1b[5~"
pub const page_down = "\x1b[6~"

// Marks O1, W1, T1, W2 and P1, in a zigzag from left to right, and leaves the cursor on O1.
pub const mark_zigzag = "o\rw\t1\t0\rt3.5\t3\t8\rw\t6\t0\rp\t9\t8\r\t"

// Then hangs S1.1 from O1 to T1, and S1.2 from there to P1.
pub const hang_zigzag = "s\t\r\t\rs\t\r\t\r\x1b"

// README.md's first plan, as far as its walkway. Esc has to be typed between the two.
pub const first_string = "o\rw\t1\rt\t5\t8\rw\t8\t0\r\ts\t\r\t\r\t\r"
pub const first_walkway = "g{shift_down}\r"

// The same, with T1 and W2 each 2 m further left, so that the walkway is nearer to the outlet.
pub const narrow_string = "o\rw\t1\rt\t3\t8\rw\t6\t0\r\ts\t\r\t\r\t\r"

// Marks O1 in the corner, and T1 and W1 along the bottom edge, and leaves the cursor on W1.
pub const three_anchors = "o\rt\t6\t8\rw\t12\t8\r"

// The same, and then lays E1 straight to T1, and leaves the cursor there.
pub const small_extension = "{three_anchors}\tl\t\r"

// The same, and then hangs a 10 m string from there to W1, with a far tail of 3.94 m. With Esc
// after it, this is the *small plan*.
pub const small_string = "{small_extension}s\t\r"

pub data Driver { app: App, session: ui.Session }

pub fn Driver.new(take app: App = App {}, size: (Int, Int) = (80, 24)) -> Driver {
  Driver { app, session: ui.Session.new(size) }
}

fn Driver.frame(edit self) -> Frame {
  Driver { app, session } = edit self
  session.render((edit provider) => with ui.View = edit provider { view.show(edit app) })
}

pub fn Driver.screen(edit self) -> Text { @frame().text() }

// Whether these words are on the screen in red.
pub fn Driver.shows_in_red(edit self, words: Str) -> Bool {
  @frame().runs().any(row => row.any(run => run.style.color is :red and run.text.contains(words)))
}

// Types the keys, and returns what the screen then shows.
pub fn Driver.press(edit self, keys: Str) -> Text {
  @session.send_keys(keys, uses_alt: false)
  @screen()
}

pub fn zigzag() -> Driver {
  var driver = Driver.new()
  _ = driver.press(mark_zigzag)
  _ = driver.press(hang_zigzag)
  driver
}

pub fn small_plan() -> Driver {
  var driver = Driver.new()
  _ = driver.press("{small_string}{escape}")
  driver
}

// Hangs a 10 m string from O1 to W1, which is 3 m high and 50 cm to the left of a walkway.
pub fn beside_walkway() -> Driver {
  var driver = Driver.new()
  _ = driver.press("o\rw\t5\t0\r{right}g{right.repeat(3)}{down.repeat(16)}\r\ts\t\r{escape}")
  driver
}

pub const just_reaches = "S1.1 far tail at W1 has 0.50 m on the ground near a walkway."

// Pulls cord to the plug's end, until the far tail has just enough to reach the walkway.
pub fn just_reaching() -> Driver {
  var driver = beside_walkway()
  _ = driver.press("2{left}{"+".repeat(8)}{down}")
  driver
}

// Expects the screen to count one flag, and to show this one.
pub fn expect_one_flag(screen: Str, message: Str) { expect screen.contains("! 1 flag: {message}") }

// Returns the number of hooks on each string of each chain.
pub fn Driver.hook_counts(self) -> List<List<Int>> {
  @app.plan.chains.map(chain => chain.strings.map(string => Int(string.hooks.size)))
}

// Returns the status line, which is above the two lines of keys.
pub fn Driver.status(edit self) -> Text {
  screen = @screen()
  lines = screen.lines()
  lines[lines.size - 3].trim()
}

// Returns what the open form says between its fields and its keys, as one line.
pub fn Driver.form_notice(edit self) -> Text {
  form = copy (@app.form else panic("a form is open"))
  screen = @screen()
  lines = screen.lines()
  top = lines.find_where(line => line.contains("╭ {form.title} ")) else panic("it has a title")
  keys = lines.find_where(line => line.contains("Tab next field")) else panic("it lists its keys")
  margin = lines[keys].cut_text("Tab next field").0.char_count()
  rows = lines[top + 1 + form.fields.size..keys].map(line => text_of(line.char_list()[margin..]))

  rows.map(row => row.cut_text("│").0.trim()).join(" ")
}

// A run of capitals and digits, which a planner would read as one name.
pub data Name { text: Text, column: Int, row: Int }

// The page's main panel, as it's read from the screen. Rows and columns start inside its border.
pub data Panel { title: Text, cells: List<List<Char>> }

// Returns some cells as text.
pub fn text_of(cells: [Char]) -> Text { cells.map(char => "{char}").join("") }

pub fn Driver.panel(edit self) -> Panel {
  screen = @screen()
  lines = screen.lines()
  top = lines[1].cut_text("╮").0
  bottom = lines.find_where(line => line.starts_with("╰")) else panic("the panel has a border")
  Panel {
    title: top.trim_prefix("╭").replace("─", "").trim(),
    cells: lines[2..bottom].map(line => copy line.char_list()[1..top.char_count()]),
  }
}

// Returns the names in reading order.
pub fn Panel.names(self) -> List<Name> {
  var found = List<Name>()
  for row, line in @cells {
    var text = ""
    for column, char in line + [' '] {
      if char is 'A'..='Z' | '0'..='9' {
        text.push_char(char)
      } else if not text.is_empty() {
        found.push(Name { column: column - text.size, row, text: replace(edit text, "") })
      }
    }
  }

  found
}

pub fn Panel.texts(self) -> List<Text> { @names().map(name => name.text) }

// Returns the count that the title ends with, or 0 if it has none.
pub fn Panel.hidden(self) -> Int {
  if @title.ends_with(", 1 name hidden") { return 1 }
  rest = @title.strip_suffix(" names hidden") else return 0
  (rest.cut_last(' ').1 else "").replace(",", "").to_int()
    else panic("a number comes before those words")
}

// Returns the lines of a sheet under the heading that starts with this, with single spaces between
// their words.
pub fn under(sheet: [Text], heading: Str) -> List<Text> {
  start = sheet.find_where(line => line.starts_with(heading)) else panic("it has no {heading}")
  body = sheet[start + 1..]
  end = body.find_where(line => line.is_empty()) else body.size
  body[..end].map(line => line.words().list().join(" "))
}

pub fn Driver.section(self, heading: Str) -> List<Text> { under(sheet.lines(@app.plan), heading) }

// Returns the sheet's rows for the spans and tails of S1.1.
pub fn Driver.pieces(self) -> List<Text> {
  @section("S1.1: ").filter(row => not row.starts_with("Hook "))
}
