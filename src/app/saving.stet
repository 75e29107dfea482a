// Saving the layout, and going back to the one that's saved.
part of app

// Whether a save has found someone else's layout in the file since the user last saved, and if so,
// whether the question about replacing it is open.
pub type Conflict = absent | asking | unsettled

pub fn App.has_unsaved_work(self) -> Bool {
  @working.plan != (@saved?.plan else Layout.new(sample_roof))
}

// The layout that the user opened or last saved, unless the file has since been found with another.
fn App.own_layout(self) -> Layout? {
  if @conflict is :absent { @saved?.plan } else { none }
}

pub fn App.save(edit self, write: fn(Layout, Layout?) fails NotSaved) {
  claim before App.save_over(_, known, _) { known == (old self).own_layout() }
  claim App.save_over.calls.size == 1
  claim @working.plan == (old @working).plan

  // What it finds in the file never becomes the user's own, so no later save replaces that either.
  claim if write_layout returned _ {
    @own_layout() == @working.plan
  } else {
    @own_layout() is none or @own_layout() == (old self).own_layout()
  }

  // It opens the question just when it finds another layout, and the question is about that one.
  claim every write_layout(_, _, _) failed problem {
    match problem {
      :another_layout(found) => @conflict is :asking and @saved?.plan == found
      else => @conflict == old @conflict and @saved?.plan == (old @saved)?.plan
    }
  }

  @save_over(@own_layout(), write) catch problem {
    if problem is :another_layout(_) { @conflict = :asking } else { @say(not_saved(problem)) }
  }
}

// Replaces the layout that the open question is about, and no other.
pub fn App.replace_theirs(edit self, write: fn(Layout, Layout?) fails NotSaved) {
  proved require @conflict is :asking
  claim before App.save_over(_, known, _) { known == (old @saved)?.plan }
  claim App.save_over.calls.size == 1
  claim @working.plan == (old @working).plan
  claim @conflict == if write_layout returned _ { Conflict.absent } else { Conflict.unsettled }

  @conflict = :unsettled
  @save_over(@saved?.plan, write) catch problem { @say(not_saved(problem)) }
}

pub fn App.keep_theirs(edit self) {
  @conflict = :unsettled
  @say("Not saved: yours is now compared with the layout in the file, which f shows.")
}

fn App.save_over(edit self, known: Layout?, write: fn(Layout, Layout?) fails NotSaved) {
  claim before write_layout(plan, expected, _) { plan == (old @working).plan and expected == known }
  claim write_layout.calls.size == 1
  claim @working.plan == (old @working).plan
  claim if write_layout returned _ { @saved?.plan == @working.plan }
  claim every write_layout(_, _, _) failed problem {
    @saved?.plan == if problem is :another_layout(found) { found } else { (old @saved)?.plan }
  }

  write_layout(@working.plan, known, write) catch problem {
    if problem is :another_layout(found) { @saved = (@saved else @working).revised(found) }
    fail problem
  }

  @saved = @working
  @conflict = :absent
  @say("Saved.")
}

// A claim can't name a callback, so it's called through this.
fn write_layout(plan: Layout, known: Layout?, write: fn(Layout, Layout?) fails NotSaved) {
  write(plan, known)
}

fn not_saved(problem: NotSaved) -> Text {
  match problem {
    :another_layout(_) => "Not saved: the file has changed again. f shows what it holds now."
    :not_a_layout => "Not saved: the file is no longer a roof layout. Move it, and press k."
    // The path comes last, since a long one is cut short. Only a folder can be missing for a save.
    :failed(e) if e.reason is :missing => "Not saved: there's no such folder ({e.path})"
    :failed(e) => "Not saved: {e.reason} ({e.path})"
  }
}

const nothing_saved = "Nothing is saved yet. k saves this layout, to compare others with."

pub fn App.flip(edit self) {
  if @saved is none { return @say(nothing_saved) }
  @is_showing_saved = not @is_showing_saved
}

pub fn App.restore_saved(edit self) {
  claim if old @saved is some(saved) { @working.plan == saved.plan }

  plan = @saved?.plan else return @say(nothing_saved)
  @change_to(plan)
  @is_showing_saved = false
  @say("Back at the saved layout.")
}
