// The state of the interface, and what the collector can do to it.
import extra/tui

pub data App { editor: tui.Editor }

pub fn App.new() -> App { App { editor: tui.Editor.new([]) } }
