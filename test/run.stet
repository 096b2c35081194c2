// Runs the built program, PROGRAM, on a terminal of its own, and checks what it draws.
import exec { any_argument }
import net
import system
import tasks
import extra/tui

// Plays the program's output on `screen`, which is a terminal emulator, until that shows `text`.
fn wait_for(terminal: net.Conn, edit screen: tui.Pane, text: Str) {
  while not screen.frame(0).text().contains(text) {
    output = tasks.limit_waits(10s, () => terminal.next()) catch _ { none }
    _ = screen.push(output else panic("it didn't show {text}, but {screen.frame(0).text()}"))
  }
}

// Presses each group of keys and waits for its text, and then quits. Returns the last screen before
// quitting, and what was left on the terminal afterwards.
fn play(letters: Str, turns: [(Str, Str)], is_descent: Bool = false) -> (Text, Text) {
  program = Env.get("PROGRAM") else panic("PROGRAM isn't set")
  options = exec.Start {
    input: :terminal,
    output: :terminal,
    rows: 24,
    columns: 80,
    input_permit: exec.any_input(),
  }

  // An empty list leaves the option out.
  replayed: List<Text> = if letters.is_empty() { [] } else { [letters] }
  command: Command = if is_descent {
    "env -- {any_argument(program)} --descent --seed=1 --keys={any_argument(replayed)}"
  } else {
    "env -- {any_argument(program)} --seed=1 --keys={any_argument(replayed)}"
  }

  :started(child) = exec.start(command, options) else panic("it didn't start")
  terminal = Exec.stream(child, :input) else panic("it has no terminal")
  var screen = tui.Pane.new(80, 24, 0)
  for (keys, text) in turns {
    terminal.add(keys.bytes)
    wait_for(terminal, edit screen, text)
  }

  last = screen.frame(0).text()
  terminal.add("q".bytes)

  // Read to the end, since it can't end while the terminal's buffer is full.
  while tasks.limit_waits(10s, () => terminal.next()) is some(output) { _ = screen.push(output) }
  if not exec.wait_for_end(child) is :exited(0) { panic("it didn't end cleanly") }
  (last, screen.frame(0).text())
}

fn main() {
  // The line of keys is the last thing that's drawn, so the whole review is there once it is.
  (typed, farewell) = play("", [
    ("", "Press any key"),
    (" ", "From the start"),
    ("D\x1b[Awwwwwww", "Time to stop"),
    ("\rDD\r", "From mark 1"),
    ("wwty", "next mountain"),
  ])

  letters = "DwwwwwwwwmDDmwwty"
  if not typed.contains("NOT THE TOP YET") { panic("there's no verdict in {typed}") }
  if not farewell.contains("--seed 1 --keys {letters}") { panic("it ended with {farewell}") }

  (replayed, _) = play(letters, [("", "next mountain")])
  if replayed != typed { panic("the replay ended on {replayed}") }

  // This is about as long as one argument can be.
  _ = play("D" + "wwwwwwwwmms".repeat(11_900), [("", "From mark"), ("ty", "NOT THE TOP YET")])

  // So is this one, with the figures hidden for every step and shown at the end of each leg.
  _ = play("D" + "fwwwwwwwwfmms".repeat(10_000), [("", "From mark"), ("ty", "NOT THE TOP YET")])

  // So is this one, with 65,000 marks in one place, which only hidden figures rule out.
  _ = play("fwmDm" + "mm".repeat(65_000), [
    ("", "From mark"),
    ("gy", "WALK ENDED"),
    ("a", "hidden"),
  ])

  // So is this descent, which goes down a ridge and then paces to and fro for 90,000 steps.
  long_descent = "ddd" + "wwwwwwwwmm".repeat(6) + "swwwwwwwwmm".repeat(11_890)
  _ = play(long_descent, [("", "the hut is"), ("gy", "WALK ENDED")], true)

  (_, after_descent) = play(
    "",
    [
      ("", "Find the hut H"),
      (" ", "From the start, the hut is"),
      ("AawwwwwwwwmmawwwwwwwwmmwwDdddwww", "CRAGFAST"),
      ("\x1b[D", "@ is where you stopped."),
    ],
    true,
  )
  if not after_descent.contains("--descent --seed 1") { panic("it ended with {after_descent}") }
}
