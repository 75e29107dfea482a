// Saving the layout, and going back to the one that's saved.
part of app

// What the file held when it was last read or written.
pub data Saved {
  forecast: Forecast,
  // Whether the user opened or saved it. If not, a save found it there, and it's someone else's.
  is_own: Bool,
}

pub fn App.saved_layout(self) -> read Layout? { @saved?.forecast.plan }

// The layout that k may replace without asking.
fn App.own_layout(self) -> Layout? {
  if @saved is some(saved) and saved.is_own { saved.forecast.plan } else { none }
}

pub fn App.has_unsaved_work(self) -> Bool {
  @working.plan != (@saved_layout() else Layout.new(sample_roof))
}

// Every reason that the layout isn't saved.
type Hindrance = carrying | showing_saved | kept_theirs | file(NotSaved)

fn App.say_not_saved(edit self, hindrance: Hindrance) {
  reason: Text = match hindrance {
    :carrying => "put the piece down first, with Space."
    :showing_saved => "flip back to your layout first, with f."
    :kept_theirs => "yours is now compared with the layout in the file, which f shows."
    :file(:another_layout(_)) => "the file has changed again. f shows what it holds now."
    :file(:not_a_layout) => "the file is no longer a roof layout. Move it, and press k."
    // The path comes last, since a long one is cut short. Only a folder can be missing for a save.
    :file(:failed(e)) if e.reason is :missing => "there's no such folder ({e.path})"
    :file(:failed(e)) => "{e.reason} ({e.path})"
  }

  @say("Not saved: {reason}")
}

// What k does.
pub fn App.try_to_save(edit self, write: fn(Layout, Layout?) fails NotSaved) {
  if @carry is not none {
    @catch_up()
    @say_not_saved(:carrying)
  } else if @is_showing_saved {
    @say_not_saved(:showing_saved)
  } else {
    @save(write)
  }
}

pub fn App.save(edit self, write: fn(Layout, Layout?) fails NotSaved) {
  claim before App.save_over(_, known, _) { known == (old self).own_layout() }
  claim App.save_over.calls.size == 1
  claim @working.plan == (old @working).plan

  // What it finds in the file never becomes the user's own, so no later save replaces that either.
  claim if write_layout returned _ {
    @own_layout() == @working.plan
  } else {
    @own_layout() is none or @own_layout() == (old self).own_layout()
  }

  // It opens the question just when it finds another layout, and the question is about that one.
  claim every write_layout(_, _, _) failed problem {
    match problem {
      :another_layout(found) =>
        @dialog is some(:confirm_replace) and @saved_layout() == found and @own_layout() is none
      else => @dialog == old @dialog and @saved == old @saved
    }
  }

  @save_over(@own_layout(), write) catch problem {
    if problem is :another_layout(_) {
      @dialog = :confirm_replace
    } else {
      @say_not_saved(:file(problem))
    }
  }
}

// Replaces the layout that the open question is about, and no other.
pub fn App.replace_theirs(edit self, write: fn(Layout, Layout?) fails NotSaved) {
  proved require @dialog is some(:confirm_replace)
  claim before App.save_over(_, known, _) { known == (old self).saved_layout() }
  claim App.save_over.calls.size == 1
  claim @working.plan == (old @working).plan and @dialog is none
  claim if write_layout returned _ {
    @own_layout() == @working.plan
  } else {
    @own_layout() is none or @saved == old @saved
  }

  @dialog = none
  @save_over(@saved_layout(), write) catch problem { @say_not_saved(:file(problem)) }
}

pub fn App.keep_theirs(edit self) {
  @dialog = none
  @say_not_saved(:kept_theirs)
}

fn App.save_over(edit self, known: Layout?, write: fn(Layout, Layout?) fails NotSaved) {
  claim before write_layout(plan, expected, _) { plan == (old @working).plan and expected == known }
  claim write_layout.calls.size == 1
  claim @working.plan == (old @working).plan
  claim if write_layout returned _ { @own_layout() == @working.plan }
  claim every write_layout(_, _, _) failed problem {
    match problem {
      :another_layout(found) => @saved_layout() == found and @own_layout() is none
      else => @saved == old @saved
    }
  }

  write_layout(@working.plan, known, write) catch problem {
    if problem is :another_layout(found) {
      @saved = Saved { forecast: (@saved?.forecast else @working).revised(found), is_own: false }
    }

    fail problem
  }

  @saved = Saved { forecast: @working, is_own: true }
  @say("Saved.")
}

// A claim can't name a callback, so it's called through this.
fn write_layout(plan: Layout, known: Layout?, write: fn(Layout, Layout?) fails NotSaved) {
  write(plan, known)
}

const nothing_saved = "Nothing is saved yet. k saves this layout, to compare others with."

pub fn App.flip(edit self) {
  if @saved is none { return @say(nothing_saved) }
  @is_showing_saved = not @is_showing_saved
}

pub fn App.restore_saved(edit self) {
  claim if old @saved is some(saved) { @working.plan == saved.forecast.plan }

  plan = @saved_layout() else return @say(nothing_saved)
  @change_to(plan)
  @is_showing_saved = false
  @say("Back at the saved layout.")
}
