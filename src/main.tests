// These tests run the real main on a fake terminal. Time is simulated, so waiting takes no time.
import sockets { FakeSignals }
import system { FakeEnv, FakeLog, FakeStdin, FakeStdout }
import unix { FakeTerminal }
import extra/tui
import ./route { Route }
import ./screens { Screen }

with Env = FakeEnv.new(),
  Log = FakeLog.new(),
  Signals = FakeSignals.new(),
  Stdin = FakeStdin { input: [], stays_open: true },
  Stdout, Console = FakeStdout.new(),
  Terminal = FakeTerminal.new()

test "q quits, and the terminal is put back" {
  // If the q were lost, the program would rightly keep running.
  run_as_written()
  Stdin.after(1s, " ")
  Stdin.after(2s, "q")
  expect main() == 0 and Terminal.mode is :normal
  expect Stdout.out.contains("Press any key") and Stdout.out.contains("From the start")
}

test "Ctrl-C isn't a success" {
  run_as_written()
  Stdin.after(1s, "\x03")
  expect main() == 130
}

test "the terminal is put back after SIGTERM" {
  run_as_written()  // If the signal were lost, the program would rightly keep running.
  Signals.after(1s, :term)
  _ = main()
  expect Terminal.mode is :normal and Signals.exit_signal == :term
}

test "with no terminal, the program says that it can't use one" {
  Terminal.attached = false
  expect main() == 1 and Log.lines.any(line => line.contains("can't use the terminal"))
}

test "the seed and keys are printed at the end, after those that were replayed" {
  run_as_written()
  Env.arguments = ["--seed", "7", "--keys", "Dw"]
  Stdin.after(1s, "\x1b[A\r")
  Stdin.after(2s, each("q", "\x03"))
  _ = main()
  expect Stdout.out.ends_with("--seed 7 --keys Dwwm\n")
}

test "a descent is printed with --descent, and n goes on to the next mountain's" {
  run_as_written()
  Env.arguments = ["--descent", "--seed", "3", "--keys", "tygynD"]
  Stdin.after(1s, "q")
  expect main() == 0
  expect Stdout.out.contains("From the start, the hut is 1223 m on 094°.")
  expect Stdout.out.ends_with(
    "To repeat this walk, or go on with it: --descent --seed 4 --keys D\n"
  )
}

test "the mountain after the largest seed's has seed 0" {
  run_as_written()
  Env.arguments = ["--seed", "18446744073709551615", "--keys", "gyn"]
  Stdin.after(1s, "q")
  expect main() == 0
  expect Stdout.out.ends_with("To repeat this walk, or go on with it: --seed 0\n")
  expect screens.after(u64.max_value(), "gyn").line(0).starts_with("Not the Top Yet  seed 0  ")
}

test "f can be replayed or typed, and is printed with the other keys" {
  run_as_written()
  (replayed, typed) = each(("fgyn", "fD"), ("fgynfD", ""))
  Env.arguments = ["--seed", "1", "--keys", replayed]
  Stdin.after(1s, "{typed}q")
  expect main() == 0
  expect Stdout.out.ends_with("To repeat this walk, or go on with it: --seed 2 --keys fD\n")
}

test "a descent needs no seed" {
  run_as_written()
  Env.arguments = ["--descent"]
  Stdin.after(1s, " ")
  Stdin.after(2s, "q")
  expect main() == 0 and Stdout.out.contains("From the start, the hut is ")
  expect Stdout.out.contains("go on with it: --descent --seed ")
}

test "bad options are refused before the screen opens" {
  Env.arguments = each(
    ["--seed", "-1"],
    ["--keys", "w"],
    ["--descent", "--keys", "w"],
    ["--seed", "1", "--keys", "wq"],
    ["--seed", "18446744073709551616"],
  )
  expect main() == 2 and Stdout.out.is_empty()
}

test "q quits from the help" {
  run_as_written()
  Stdin.after(1s, "q")
  expect main() == 0 and not Stdout.out.contains("From the start")
}

// What a terminal shows after these keys on mountain 1, if it has these settings.
fn shown_on(term: Str, colorterm: Str, keys: Str, route: Route = :ascent) -> Screen {
  run_as_written()
  Env.vars = Map.of_pairs([("TERM", copy term), ("COLORTERM", copy colorterm)])
  Env.arguments = ["--seed", "1", "--keys", keys]
  if route is :descent { Env.arguments.push("--descent") }
  Stdin.after(1s, "q")
  expect main() == 0

  // It's read just before the program leaves the alternate screen.
  var pane = tui.Pane.new(80, 24, 0)
  _ = pane.push(Stdout.out.cut_bytes("\x1b[?1049l").0)
  Screen(pane.frame(0))
}

test "with only 16 colours, the contours aren't red like the true track" {
  cells = shown_on("screen", "", "D").map().rows.flat_map(row => copy row)
  expect cells.any(cell => cell.char == '▲') and not cells.any(cell => cell.style.color is :red)
}

// xterm's first 16 colours.
const basic: List<Int> = [
  0x000000, 0xcd0000, 0x00cd00, 0xcdcd00, 0x0000ee, 0xcd00cd, 0x00cdcd, 0xe5e5e5,
  0x7f7f7f, 0xff0000, 0x00ff00, 0xffff00, 0x5c5cff, 0xff00ff, 0x00ffff, 0xffffff,
]

fn on_xterm(color: tui.Color) -> (Int, Int, Int) {
  named = [tui.Color.black, :red, :green, :yellow, :blue, :magenta, :cyan, :white]
  number = if color is :numbered(index) {
    Int(index)
  } else {
    named.find(color) else return screens.rgb(color)
  }

  levels = [0, 95, 135, 175, 215, 255]
  match number {
    0..=15 => (basic[number] >> 16, (basic[number] >> 8) & 255, basic[number] & 255)
    16..=231 =>
      (levels[(number - 16) / 36], levels[(number - 16) / 6 % 6], levels[(number - 16) % 6])
    else => (10 * number - 2312, 10 * number - 2312, 10 * number - 2312)
  }
}

// Brown has more green in it than blue, and red hasn't.
fn name_of(color: tui.Color) -> Str {
  (red, green, blue) = on_xterm(color)
  if blue > green + 60 {
    return if red > green + 60 { "purple" } else { "blue" }
  }

  if red > green + 60 and green < blue + 20 { "red" } else { "other" }
}

fn brightness(color: tui.Color) -> Int {
  (red, green, blue) = on_xterm(color)
  (30 * red + 59 * green + 11 * blue) / 100
}

test "however many colours a terminal has, red, blue and purple mean the same, and the map is legible" {
  (term, colorterm) = each(("xterm", "truecolor"), ("xterm-256color", ""), ("xterm", ""))
  keys = "DwwwwwwwwmDDddWWWWmwwwwww" + each("mDD", "gy", "gydz")
  expect_legible(shown_on(term, colorterm, keys).map(), screens.after(1, keys).map())
}

fn expect_legible(shown: Screen, meant: Screen) {
  for row, cells in shown.rows {
    for column, cell in cells {
      expect cell.char == meant.at(column, row).char
      if cell.char == ' ' { continue }
      expect name_of(cell.style.color) == name_of(meant.at(column, row).style.color)
      if name_of(cell.style.color) == "other" {
        expect brightness(cell.style.background) - brightness(cell.style.color) >= 70
      }
    }
  }
}

// How far a colour is from being a grey.
fn colorfulness(color: tui.Color) -> Int {
  (red, green, blue) = on_xterm(color)
  max(red, max(green, blue)) - min(red, min(green, blue))
}

test "however many colours a terminal has, only the crags are grey, and what's on them shows" {
  (term, colorterm) = each(("xterm", "truecolor"), ("xterm-256color", ""), ("xterm", ""))
  keys = "wwmWW" + each("", "mgy", "mgydz")
  shown = shown_on(term, colorterm, keys, :descent).map()
  meant = screens.after(1, keys, :descent).map()
  expect_legible(shown, meant)

  crags = meant.greys()
  expect not crags.is_empty()
  for row, cells in shown.rows {
    for column, cell in cells {
      if crags.has((column, row)) {
        expect colorfulness(cell.style.background) == 0
        expect brightness(cell.style.background) - brightness(cell.style.color) >= 70
      } else {
        expect colorfulness(cell.style.background) >= 20
      }
    }
  }
}
