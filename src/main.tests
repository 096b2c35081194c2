// These tests run the real main on a fake terminal. Time is simulated, so waiting takes no time.
import sockets { FakeSignals }
import system { FakeEnv, FakeLog, FakeStdin, FakeStdout }
import unix { FakeTerminal }
import extra/tui
import ./screens { Screen }

with Env = FakeEnv.new(),
  Log = FakeLog.new(),
  Signals = FakeSignals.new(),
  Stdin = FakeStdin { input: [], stays_open: true },
  Stdout, Console = FakeStdout.new(),
  Terminal = FakeTerminal.new()

test "q quits, and the terminal is put back" {
  // If the q were lost, the program would rightly keep running.
  run_as_written()
  Stdin.after(1s, " ")
  Stdin.after(2s, "q")
  expect main() == 0 and Terminal.mode is :normal
  expect Stdout.out.contains("Press any key") and Stdout.out.contains("From the start")
}

test "Ctrl-C isn't a success" {
  run_as_written()
  Stdin.after(1s, "\x03")
  expect main() == 130
}

test "the terminal is put back after SIGTERM" {
  run_as_written()  // If the signal were lost, the program would rightly keep running.
  Signals.after(1s, :term)
  _ = main()
  expect Terminal.mode is :normal and Signals.exit_signal == :term
}

test "it says so if there's no terminal" {
  Terminal.attached = false
  expect main() == 1 and Log.lines.any(line => line.contains("can't use the terminal"))
}

test "the seed and keys are printed at the end, after those that were replayed" {
  run_as_written()
  Env.arguments = ["--seed", "7", "--keys", "Dw"]
  Stdin.after(1s, "\x1b[A\r")
  Stdin.after(2s, each("q", "\x03"))
  _ = main()
  expect Stdout.out.ends_with("--seed 7 --keys Dwwm\n")
}

test "bad options are refused before the screen opens" {
  Env.arguments = each(
    ["--seed", "-1"],
    ["--keys", "w"],
    ["--seed", "1", "--keys", "wq"],
    ["--seed", "18446744073709551616"],
  )
  expect main() == 2 and Stdout.out.is_empty()
}

test "q quits from the help" {
  run_as_written()
  Stdin.after(1s, "q")
  expect main() == 0 and not Stdout.out.contains("From the start")
}

// What a terminal shows after these keys on mountain 1, if it has this one setting.
fn shown_on(variable: Str, value: Str, keys: Str) -> Screen {
  run_as_written()
  Env.vars[variable] = value
  Env.arguments = ["--seed", "1", "--keys", keys]
  Stdin.after(1s, "q")
  expect main() == 0

  // It's read just before the program leaves the alternate screen.
  var pane = tui.Pane.new(80, 24, 0)
  _ = pane.push(Stdout.out.cut_bytes("\x1b[?1049l").0)
  Screen(pane.frame(0))
}

test "with only 16 colours, the contours aren't red like the true track" {
  cells = shown_on("TERM", "screen", "D").map().rows.flat_map(row => copy row)
  expect cells.any(cell => cell.char == '▲') and not cells.any(cell => cell.style.color is :red)
}
