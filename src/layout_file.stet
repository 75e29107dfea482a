// The file that holds the saved layout.
import io
import json
import ./layout { Layout }

pub fn save(path: Path, plan: Layout) {
  claim before io.save(target, contents, _) { target == path and contents == text_of(plan) }
  claim if succeeds { io.save returned _ }
  claim never uses files except [io.save]

  io.save(path, text_of(plan))
}

// Returns none if nothing has been saved yet. It fails for a file that holds anything else, so that
// a save can't replace that.
pub fn load(path: Path) -> Layout? {
  claim never uses files except [files.read]

  contents = io.read(path) catch io.Error { reason: :missing, .. } { return none }
  layout_in(contents)
}

fn text_of(plan: Layout) -> Text { json.pretty(json.encode(plan)) }

fn layout_in(contents: [u8]) -> Layout { json.decode_strict<Layout>(contents) }

// That the reader accepts the text is only tested, since `json.pretty` doesn't claim enough.
pub proof fn reads_back_as_no_other_layout(plan: Layout) {
  claim if layout_in(text_of(plan)) succeeds { layout_in(text_of(plan)) == plan }
}
