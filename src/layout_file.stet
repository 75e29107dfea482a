// The file that holds the saved layout.
import io
import json
import system { Disk }
import ./layout { Layout }

pub type NotSaved = another_layout(Layout) | not_a_layout | failed(io.Error)

pub data NoFolder { name: Text }

// The screen stands still while a save waits for another planner's.
const longest_wait = 5s

// `known` is the layout that the user takes the file to hold. Anything else in there is someone
// else's work, and is left alone.
pub fn save(path: Path, plan: Layout, known: Layout?) fails NotSaved {
  claim before io.update(target, _, _, _) { target == path }
  claim if succeeds { io.update returned _ }
  claim never uses files except [io.update]

  io.update(path, wait: longest_wait, contents => {
    claim if succeeds {
      replacement(contents, plan, known) succeeds and result == text_of(plan).bytes
    }

    replacement(contents, plan, known)
  }) catch io.Error(e) {
    fail NotSaved.failed(e)
  }
}

fn replacement(contents: [u8]?, plan: Layout, known: Layout?) -> List<u8> {
  claim succeeds
    == (contents is none
      or (contents is some(held)
        and layout_in(held) succeeds
        and (layout_in(held) == known or layout_in(held) == plan)))
  claim if succeeds { result == text_of(plan).bytes }

  if contents is some(held) {
    found = layout_in(held) catch _ { fail NotSaved.not_a_layout }
    if found != known and found != plan { fail NotSaved.another_layout(found) }
  }

  text_of(plan).into_bytes()
}

// Returns none if nothing has been saved yet. It fails for a file that holds anything else, or that
// has no folder to be saved in.
pub fn load(path: Path) -> Layout? {
  claim never uses files except [files.read, Disk.sync_parent]

  contents = io.read(path) catch io.Error { reason: :missing, .. } {
    if missing_folder(path) is some(name) { fail NoFolder { name } }
    return none
  }

  layout_in(contents)
}

// `path` is missing itself. The limits let the planner look at its file but not at the folder, so
// this syncs the folder instead, which changes nothing. `io.sync_parent` wouldn't report a failure.
fn missing_folder(path: Path) -> Text? {
  whole = path.display()
  (folder, some(name)) = whole.cut_last('/') else return none
  if name.is_empty() or Disk.sync_parent(path) is :failed(:missing) { folder } else { none }
}

fn text_of(plan: Layout) -> Text { json.pretty(json.encode(plan)) }

fn layout_in(contents: [u8]) -> Layout { json.decode_strict<Layout>(contents) }

// That the reader accepts the text is only tested, since `json.pretty` doesn't claim enough.
pub proof fn reads_back_as_no_other_layout(plan: Layout) {
  claim if layout_in(text_of(plan)) succeeds { layout_in(text_of(plan)) == plan }
}
