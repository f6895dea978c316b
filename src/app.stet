// The state of the interface, and what the collector can do to it.
import ./draft { Draft }
import ./tune { Tune }

pub data App { draft: Draft }

pub fn App.new() -> App { App { draft: Draft.new(Tune {}) } }

// Call this after the inputs have had a key.
pub fn App.refresh(edit self) { _ = @draft.refresh() }
