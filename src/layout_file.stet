// The file that holds the saved layout.
import io
import json
import ./layout { Layout }

pub fn save(path: Path, plan: Layout) { io.save(path, json.pretty(json.encode(plan))) }

// Returns none if nothing has been saved yet. It fails for a file that holds anything else, so that
// a save can't replace that.
pub fn load(path: Path) -> Layout? {
  contents = io.read(path) catch io.Error { reason: :missing, .. } { return none }
  json.decode_strict<Layout>(contents)
}
