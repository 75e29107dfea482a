// Opening a form, and making the change that its answers ask for.
part of app

// An obstacle is as it was when the form opened. It has the index of the piece that it replaces,
// unless it's new.
pub type Subject = roof | wiring | obstacle(Obstacle, Spot, Size?)

pub data Asking { subject: Subject, form: Form }

pub fn App.ask_about_roof(edit self) {
  @asking = Asking { subject: :roof, form: Form.for_roof(@working.plan.site) }
}

pub fn App.ask_about_wiring(edit self) {
  @asking = Asking { subject: :wiring, form: Form.for_wiring(@working.plan.wiring) }
}

pub fn App.ask_about_new(edit self, kind: Kind) {
  // There's no use in asking for its size if not even the smallest would fit.
  smallest = Piece { at: @cursor, shape: :obstacle(Obstacle(kind, 0.05, 0.05)) }
  if @working.plan.refusal(smallest) is some(reason) { return @say(reason.message) }
  @asking = Asking {
    subject: :obstacle(Obstacle.usual(kind), @cursor, none),
    form: Form.for_new(kind, @working.plan.site),
  }
}

pub fn App.ask_about_chosen(edit self) {
  index = @chosen_or_complain() else return
  chosen = @working.plan.pieces[index]
  :obstacle(obstacle) = chosen.shape else return @say("Every panel is 1 × 1.75 m.")
  @asking = Asking {
    subject: :obstacle(obstacle, chosen.at, index),
    form: Form.for_obstacle(obstacle, @working.plan.site),
  }
}

// The form stays open if its answers are refused.
pub fn App.submit(edit self) {
  edit asking = @asking else return
  plan = answered(@working.plan, asking) catch problem {
    match problem {
      BadAnswer(answer) => asking.form.reject(answer)
      Refusal(reason) => asking.form.problem = reason.message
    }

    return
  }

  @asking = none
  @change_to(plan)
}

fn answered(plan: Layout, asking: Asking) -> Layout {
  match asking.subject {
    :roof => plan.on_roof(asking.form.roof())
    :wiring => plan.wired(asking.form.wiring())
    :obstacle(original, at, index) => {
      placed = Piece { at, shape: :obstacle(asking.form.obstacle(original)) }
      if index is some(replaced) { plan.replacing(replaced, placed) } else { plan.adding(placed) }
    }
  }
}
