// fiddle FILE [--import BOOK | --export BOOK]
//
// A full-screen editor for fiddle tunes in letter notation.
import cli
import io
import screen_io { ScreenIo }
import sockets
import system
import terminal
import unix { SignalKind }
import extra/term_ui as ui
import ./app { App }
import ./book_commands
import ./storage
import ./tune { Tune }
import ./view

// A notebook for fiddle tunes, which are kept in FILE.
data Options {
  file: cli.File,
  source: cli.File?,  // file the new tunes of an ABC book
  target: cli.File?,  // write every tune to a new ABC book
}

Options is cli.Cli {
  file as "FILE", source as "--import BOOK", target as "--export BOOK"
}

// How long the screen has to close after a signal such as SIGTERM.
const time_to_stop = 5s

// Takes over the terminal, runs the view until it ends, and then puts the terminal back. Returns
// the exit code, and the signal that closed the screen if one did.
fn run_on_screen(edit app: App) -> (u8, SignalKind?) {
  (ending, received) = terminal.full_screen(time_to_stop, screen => with ScreenIo = screen.io() {
    ui.run(edit app, (edit draft, edit provider) => with ui.View = edit provider {
      view.show(edit draft)
    })
  }) catch e {
    return (io.report(1, "fiddle: can't use the terminal: {e}"), none)
  }

  match ending {
    :quit => (0, received)
    :interrupted => (130, received)  // as a shell reports Ctrl-C
  }
}

fn main() -> u8 {
  options = cli.read<Options>("fiddle", reject_repeats: true) catch e { return cli.report(e) }
  path = options.file.path()
  match (options.source, options.target) {
    (none, none) => run_editor(path)
    (some(source), none) => book_commands.import_book(path, source.path())
    (none, some(target)) => book_commands.export_book(path, target.path())
    (some(_), some(_)) => io.report(1, "fiddle: use --import and --export one at a time")
  }
}

fn run_editor(path: Path) -> u8 {
  notebook = storage.open(path) catch e {
    return io.report(1, "fiddle: can't open the notebook: {system.unquoted_line(e.message)}")
  }

  var app = App.new(path, notebook)

  // These signals still close the screen, but none can end the program before the draft is safe.
  (exit_code, received) = sockets.ignore_signals([:int, :term, :hup, :quit], () => {
    closed = run_on_screen(edit app)
    if app.has_unfiled_work() and not app.has_quit { rescue(path, app) }
    closed
  })

  // This starts a countdown, so it has to come after the rescue.
  if received is some(signal) { Signals.exit_with_signal(signal) }
  exit_code
}

// After Ctrl-C or a closed window there's nobody to ask, so the draft is filed as a tune of its
// own.
fn rescue(path: Path, app: App) {
  draft = app.draft.tune
  title = Text("{draft.title} (recovered)".trim())
  _ = storage.save(path, :add(Tune { ..draft, title }), app.library.notebook) catch e {
    io.print_error("fiddle: can't save the unfiled tune, so here it is: {e.message}")
    return io.print_error(
      "T:{draft.title}\nM:{draft.meter}\nL:{draft.unit}\nK:{draft.key}\n{draft.notes}"
    )
  }

  Log.line("fiddle: the unfiled tune was saved as {title}")
}
