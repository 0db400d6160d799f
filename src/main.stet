// smallest-station
//
// Runs the game on the terminal until the player quits.
import cli
import io
import screen_io { ScreenIo }
import terminal
import extra/term_ui as ui
import ./app { App }
import ./view

// Stop a loose-coupled train with the right door beside a platform one step wide.
data Options {
  line: u32?,   // drive this line again, in place of a new one
  hills: Bool,  // start on a hill line
}

Options is cli.Cli { line as "--line NUMBER" }

// How long the program has to finish after a signal such as SIGTERM.
const time_to_stop = 5s

// No key of the game's needs Alt, and reading it would swallow an Esc that another key follows.
const ui_options = ui.Options { uses_alt: false }

// Gives the terminal to the shell until `fg`. If that can't be done, the game is just left paused.
fn suspend(screen: terminal.Screen) {
  screen.suspend() catch _ {}
}

// Takes over the terminal, runs the view until it ends, and then puts the terminal back.
fn run_on_screen(edit app: App) -> ui.Ending {
  (ending, received) = terminal.full_screen(time_to_stop, screen => with ScreenIo = screen.io() {
    ui.run_with_hand_over(
      edit app,
      ui_options,
      (edit draft, edit provider) => with ui.View = edit provider {
        view.show(edit draft, screen.size())
      },
      on_hand_over: (edit _app) => suspend(screen),
    )
  })

  // If a signal stopped the program, it exits by that signal once main has returned.
  if received is some(signal) { Signals.exit_with_signal(signal) }
  ending
}

fn main() -> u8 {
  options = cli.read<Options>("smallest-station") catch e { return cli.report(e) }
  line = options.line else u32(Random.below(100_000))
  var app = App.new(line, if options.hills { :hills } else { :level }, :briefing)
  ending = run_on_screen(edit app) catch e {
    return io.report(1, "smallest-station: can't use the terminal: {e}")
  }

  match ending {
    :quit => 0
    :interrupted => 130  // as a shell reports Ctrl-C
  }
}
