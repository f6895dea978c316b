// The commands that work with an ABC book, and don't open the screen. Each returns its exit code.
import io
import printf
import system
import ./book_reader
import ./book_writer
import ./importing
import ./library { Library }
import ./storage

pub fn import_book(notebook_path: Path, book_path: Path) -> u8 {
  items = book_reader.read(io.read(book_path) catch e { return refuse("import", e.unquoted()) })
  if items.is_empty() {
    return refuse("import", "the book has no tunes, which start with X:")
  }

  (before, outcomes) = storage.save_all(notebook_path, items) catch e {
    return refuse("import", e.message)
  }

  // Finding the relatives can take a while, so it's done after the save, when no window has to
  // wait.
  had = Library.new(before)
  for at, item in items {
    Console.print(printf.replace_control_chars(importing.report_line(had, item.tune, outcomes[at])))
  }

  Console.print(importing.totals(outcomes))
  0
}

pub fn export_book(notebook_path: Path, book_path: Path) -> u8 {
  // No file is replaced or removed.
  claim never uses files except [files.read, io.save_new]

  notebook = storage.load(notebook_path) catch e { return refuse("export", e.message) }
  io.save_new(book_path, book_writer.write(Library.new(notebook))) catch e {
    return refuse("export", e.unquoted())
  }

  count = notebook.entries.size
  Console.print("Wrote {count} {if count == 1 { "tune" } else { "tunes" }}.")
  0
}

fn refuse(action: Str, reason: Str) -> u8 {
  io.report(1, "fiddle: can't {action}: {system.unquoted_line(reason)}")
}
