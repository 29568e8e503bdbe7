// pitch [VALLEY]
//
// Runs the campcraft trainer on the terminal until the player quits.
import cli
import io
import screen_io { ScreenIo }
import terminal
import extra/term_ui as ui
import ./app { App }
import ./view
import ./world { ValleyNumber }

// Scout a valley before dusk, place your tent and fire, and see what the night does there.
data Options {
  valley: ValleyNumber?,  // the number of a valley to play, in place of a random one
}

Options is cli.Cli { valley as "VALLEY" }

// How long the program has to finish after a signal such as SIGTERM.
const time_to_stop = 5s

// Takes over the terminal, runs the view until it ends, and then puts the terminal back.
fn run_on_screen(edit state: App) -> ui.Ending {
  palette = terminal.palette(:output)
  (ending, received) = terminal.full_screen(time_to_stop, screen => with ScreenIo = screen.io() {
    ui.run(
      edit state,
      ui.Options { uses_mouse: false },
      (edit draft, edit provider) => with ui.View = edit provider {
        view.show(edit draft, palette)
      },
    )
  })

  // If a signal stopped the program, it exits by that signal once main has returned.
  if received is some(signal) { Signals.exit_with_signal(signal) }
  ending
}

fn main() -> u8 {
  options = cli.read<Options>("pitch") catch e { return cli.report(e) }
  var state = App.new(options.valley else app.random_valley())
  ending = run_on_screen(edit state) catch e {
    return io.report(1, "pitch: can't use the terminal: {e}")
  }

  match ending {
    :quit => 0
    :interrupted => 130  // as a shell reports Ctrl-C
  }
}
