// fiddle FILE
//
// A full-screen editor for fiddle tunes in letter notation.
import cli
import io
import screen_io { ScreenIo }
import system
import terminal
import extra/term_ui as ui
import ./app { App }
import ./storage
import ./tune { Tune }
import ./view

// A notebook for fiddle tunes, which are kept in FILE.
data Options { file: cli.File }

Options is cli.Cli { file as "FILE" }

// How long the program has to finish after a signal such as SIGTERM.
const time_to_stop = 5s

// Takes over the terminal, runs the view until it ends, and then puts the terminal back.
fn run_on_screen(edit app: App) -> ui.Ending {
  (ending, received) = terminal.full_screen(time_to_stop, screen => with ScreenIo = screen.io() {
    ui.run(edit app, (edit draft, edit provider) => with ui.View = edit provider {
      view.show(edit draft)
    })
  })

  // If a signal stopped the program, it exits by that signal once main has returned.
  if received is some(signal) { Signals.exit_with_signal(signal) }
  ending
}

fn main() -> u8 {
  options = cli.read<Options>("fiddle") catch e { return cli.report(e) }
  notebook = storage.open(options.file.path()) catch e {
    return io.report(1, "fiddle: can't open the notebook: {system.unquoted_line(e.message)}")
  }

  var app = App.new(options.file.path(), notebook)
  exit_code: u8 = match run_on_screen(edit app) {
    :quit => 0
    :interrupted => 130  // as a shell reports Ctrl-C
  } catch e {
    io.report(1, "fiddle: can't use the terminal: {e}")
  }

  if app.has_unfiled_work() and not app.has_quit { rescue(options.file.path(), app.draft.tune) }
  exit_code
}

// After Ctrl-C or a closed window there's nobody to ask, so the draft is filed as a tune of its
// own.
fn rescue(path: Path, draft: Tune) {
  title = Text("{draft.title} (recovered)".trim())
  _ = storage.save(path, :add(Tune { ..draft, title })) catch e {
    io.print_error("fiddle: can't save the unfiled tune, so here it is: {e.message}")
    return io.print_error(
      "T:{draft.title}\nM:{draft.meter}\nL:{draft.unit}\nK:{draft.key}\n{draft.notes}"
    )
  }

  Log.line("fiddle: the unfiled tune was saved as {title}")
}
