// Types README.md's plans into the built program, PROGRAM, on a terminal of its own, and
// checks what it draws.
import exec
import io
import net
import settings
import tasks
import extra/tui

const down = "\x1b[B"
const right = "\x1b[C"
const left = "\x1b[D"
const shift_down = "\x1b[1;2B"
const shift_tab = "\x1b[Z"
const page_down = "\x1b[6~"
const escape = "\x1b"

// Each step is some keys, and what the screen then shows. These are the first plan's, as far as the
// walkway that its leftover dangles over.
const up_to_walkway: List<(Text, Text)> = [
  ("", "0.00 m across"),
  ("o\r", "outlet O1"),
  ("w\t1\r", "wall W1"),
  ("t\t5\t8\r", "tree T1"),
  ("w\t8\t0\r", "wall W2"),
  ("\ts\t\r\t\r\t\r", "O1  550 of 1800 W"),
  (escape, "a add hooks"),
  ("g{shift_down}\r", "S1.1 far tail at W2 hangs to 0.00 m over a walkway."),
]

// README.md gives two ways to go on from there.
const pulling_back: List<(Text, Text)> = [
  ("2{left}{page_down.repeat(5)}", "Nothing is flagged."),
  (" {right.repeat(3)}++", "S1.1 span T1-W2 hangs to 1.9"),
  ("--", "Nothing is flagged."),
  ("3", "1 x  25.00 m string,  50 bulbs,  550 W each"),
]

const coiling: List<(Text, Text)> = [
  ("2{right.repeat(3)}c", "Nothing is flagged."),
  ("3", "coil  4.53 m  hangs to 2.60 m"),
]

const with_extension: List<(Text, Text)> = [
  ("", "0.00 m across"),
  ("o\rt\t6\t8\rw\t12\t8\r", "wall W1"),
  ("\tl\t\r", "with E1 from O1"),
  ("s\t\r", "O1  220 of 1800 W"),
  (escape, "l extension"),
  ("\t{right.repeat(4)}g{right.repeat(4)}{down.repeat(12)}\r", "E1 has 3.34 m on a walkway."),
  ("\t\tx", "S1.1 isn't plugged in."),
  ("{shift_tab}l{down.repeat(16)}\r", "Needs 8.40 m so far"),
  ("\t\t\r", "Nothing is flagged."),
  ("3", "E1: 20.00 m, from O1 to T1, needs 17.40 m, carries 220 W of 1200 W"),
]

// Plays the program's output on `screen`, which is a terminal emulator, until that shows `text`.
fn wait_for(terminal: net.Conn, edit screen: tui.Pane, text: Str) {
  while not screen.frame(0).text().contains(text) {
    output = tasks.limit_waits(10s, () => terminal.next()) catch _ { none }
    _ = screen.push(output else panic("it didn't show {text}, but {screen.frame(0).text()}"))
  }
}

fn type_plan(steps: [(Text, Text)]) {
  program = settings.program("PROGRAM") else panic("PROGRAM isn't set")
  options = exec.Start {
    input: :terminal,
    output: :terminal,
    rows: 24,
    columns: 80,
    input_permit: exec.any_input(),
  }

  :started(child) = exec.start("{program} plan.json", options) else panic("it didn't start")
  terminal = Exec.stream(child, :input) else panic("it has no terminal")
  var screen = tui.Pane.new(80, 24, 0)
  for (keys, expected) in steps {
    terminal.add(keys.bytes)
    wait_for(terminal, edit screen, expected)
  }

  terminal.add("q".bytes)

  // Read to the end, since it can't end while the terminal's buffer is full.
  while tasks.limit_waits(10s, () => terminal.next()) is not none {}
  if not exec.wait_for_end(child) is :exited(0) { panic("it didn't end cleanly") }
}

fn main() {
  type_plan(up_to_walkway + pulling_back)
  io.remove("plan.json")
  type_plan(up_to_walkway + coiling)
  io.remove("plan.json")
  type_plan(with_extension)
}
