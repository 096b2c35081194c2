// not-the-top-yet [--descent] [--seed N [--keys LETTERS]]
//
// Runs the trainer on the terminal until the user quits.
import cli
import io
import screen_io { ScreenIo }
import terminal
import extra/term_ui as ui
import ./app { App, Letters }
import ./view

// Practise hill navigation in mist, with a contour map and a compass.
data Options {
  descent: Bool,   // start on the summit, and find the hut
  seed: u64?,      // which mountain to climb; a random one if left out
  keys: Letters?,  // keys to press first, as printed at the end of a walk
} where keys is none or seed is not none, "--keys needs --seed"

Options is cli.Cli { seed as "--seed N", keys as "--keys LETTERS" }

// A random seed is kept short, so that it's easy to pass on.
const random_seeds = 100_000

// How long the program has to finish after a signal such as SIGTERM.
const time_to_stop = 5s

type State { app: App, is_help_open: Bool }

// Takes over the terminal, runs the view until it ends, and then puts the terminal back.
fn run_on_screen(edit state: State) -> ui.Ending {
  (ending, received) = terminal.full_screen(time_to_stop, screen => with ScreenIo = screen.io() {
    options = ui.Options { uses_mouse: false, uses_alt: false }
    palette = ScreenIo.palette()
    ui.run(edit state, options, (edit draft, edit provider) => with ui.View = edit provider {
      view.show(edit draft.app, edit draft.is_help_open, palette)
    })
  })

  // If a signal stopped the program, it exits by that signal once main has returned.
  if received is some(signal) { Signals.exit_with_signal(signal) }
  ending
}

fn main() -> u8 {
  options = cli.read<Options>("not-the-top-yet") catch e { return cli.report(e) }
  seed = options.seed else u64(Random.below(random_seeds))
  var state = State {
    app: app.replay(seed, options.keys else "", if options.descent { :descent } else { :ascent }),
    is_help_open: options.keys is none,
  }

  ending = run_on_screen(edit state) catch e {
    return io.report(1, "not-the-top-yet: can't use the terminal: {e}")
  }

  descent = if options.descent { "--descent " } else { "" }
  keys = if state.app.letters.is_empty() { "" } else { " --keys {state.app.letters}" }
  Console.print(
    "To repeat this walk, or go on with it: {descent}--seed {state.app.walk.seed}{keys}"
  )
  match ending {
    :quit => 0
    :interrupted => 130  // as a shell reports Ctrl-C
  }
}
