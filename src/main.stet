// Reads the command line and the station's file, and runs the screen until the user quits.
import cli
import io
import screen_io { ScreenIo }
import system
import terminal
import extra/term_ui as ui
import ./app { App }
import ./feed { Feed }
import ./playback { Playback }
import ./station { Station }
import ./view

// Judges a stormwater station's inflow and pumps by its water level.
data Options { command: Command? }

type Command =
  | demo                                      // show a simulated station (the default)
  | watch(station: cli.File, log: cli.File)   // read a log, and follow it as it grows
  | replay(station: cli.File, log: cli.File)  // play a log from its start, at any speed

Options is cli.Cli { command as "COMMAND" }

// How long the program has to finish after a signal such as SIGTERM.
const time_to_stop = 5s

type BadInput { reason: Text }

fn open_inputs(station_path: Path, log_path: Path) -> (Station, Playback) {
  {
    described = Station.parse(io.read(station_path))
    var log = Feed.open(log_path)
    log.check_header(described)
    (described, Playback.new(log))
  } catch e {
    fail BadInput {
      reason: match e {
        io.Error(error) => "{error}"
        station.Invalid(invalid) => "the station isn't valid: {invalid.reason}"
        feed.BadHeader(header) => "the log isn't valid: {header.why.message()}"
      },
    }
  }
}

fn start(command: Command) -> App {
  match command {
    :demo => App.demo(Clock.now())
    :watch(station_file, log_file) => {
      (described, log) = open_inputs(station_file.path(), log_file.path())
      App.new(described, :live(log), Clock.now())
    }
    :replay(station_file, log_file) => {
      (described, log) = open_inputs(station_file.path(), log_file.path())
      App.new(described, :replay(log), Clock.now())
    }
  }
}

// The app holds an open file, which can't be copied for an undo.
fn run_on_screen(edit state: App) -> ui.Ending {
  (ending, received) = terminal.full_screen(time_to_stop, screen => with ScreenIo = screen.io() {
    ui.run_without_undo(view: (edit provider) => with ui.View = edit provider {
      view.show(edit state)
    })
  })

  // If a signal stopped the program, it exits by that signal once main has returned.
  if received is some(signal) { Signals.exit_with_signal(signal) }
  ending
}

fn main() -> u8 {
  options = cli.read<Options>("pumpwatch") catch e { return cli.report(e) }
  var state = start(options.command else :demo) catch e {
    return io.report(2, "pumpwatch: {system.unquoted_line(e.reason)}")
  }

  ending = run_on_screen(edit state) catch e {
    return io.report(1, "pumpwatch: can't use the terminal: {e}")
  }

  match ending {
    :quit => 0
    :interrupted => 130  // as a shell reports Ctrl-C
  }
}
