// fences [FILE]
//
// Shows a screen on the terminal until the user quits.
import cli
import io
import screen_io { ScreenIo }
import system
import terminal
import extra/term_ui as ui
import ./app { App }
import ./drive { Drive }
import ./drive_file
import ./drive_reader { WrongLine }
import ./scene { Scene }
import ./view

// Plant picket fences beside an endless drive, and watch them ripple.
data Options {
  file: cli.File?,  // the drive to open, and to save to
}

Options is cli.Cli { file as "FILE" }

const first_scene = Scene.ripples

// How long the program has to finish after a signal such as SIGTERM.
const time_to_stop = 5s

// Takes over the terminal, runs the view until it ends, and then puts the terminal back.
fn run_on_screen(edit app: App) -> ui.Ending {
  (ending, received) = terminal.full_screen(time_to_stop, screen => with ScreenIo = screen.io() {
    has_color = ScreenIo.palette() is not :plain | :no_color
    options = ui.Options { uses_mouse: false, uses_alt: false }
    ui.run(edit app, options, (edit draft, edit provider) => with ui.View = edit provider {
      view.show(edit draft, has_color)
    })
  })

  // If a signal stopped the program, it exits by that signal once main has returned.
  if received is some(signal) { Signals.exit_with_signal(signal) }
  ending
}

fn main() -> u8 {
  options = cli.read<Options>("fences") catch e { return cli.report(e) }
  var app = App.new(first_scene.roadside())
  if options.file is some(file) {
    (kept_in, drive) = drive_file.open(file.path(), file.text()) catch e {
      why = match e {
        WrongLine(line) => "{file.text()}: line {line.number}: {line.problem}"
        io.Error(error) => error.unquoted()
      }

      return io.report(1, "fences: {system.unquoted_line(why)}")
    }

    app = App.of(drive else Drive.new(first_scene.roadside()), kept_in)
  }

  ending = run_on_screen(edit app) catch e {
    return io.report(1, "fences: can't use the terminal: {e}")
  }

  match ending {
    :quit => 0
    :interrupted => 130  // as a shell reports Ctrl-C
  }
}
