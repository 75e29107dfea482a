// Opening a form, and making the change that its answers ask for.
part of app

// An obstacle is as it was when the form opened. It has the index of the piece that it replaces,
// unless it's new.
pub type Subject = roof | wiring | obstacle(Obstacle, Spot, Size?)

pub fn App.ask_about_roof(edit self) { @dialog = :form(:roof, Form.for_roof(@working.plan.site)) }

pub fn App.ask_about_wiring(edit self) {
  @dialog = :form(:wiring, Form.for_wiring(@working.plan.wiring))
}

pub fn App.ask_about_new(edit self, kind: Kind) {
  // There's no use in asking for its size if not even the smallest would fit.
  smallest = Piece { at: @cursor, shape: :obstacle(Obstacle(kind, 0.05, 0.05)) }
  if @working.plan.refusal(smallest) is some(reason) { return @say(reason.message) }
  subject = Subject.obstacle(Obstacle.usual(kind), @cursor, none)
  @dialog = :form(subject, Form.for_new(kind, @working.plan.site))
}

pub fn App.ask_about_chosen(edit self) {
  index = @chosen_or_complain() else return
  chosen = @working.plan.pieces[index]
  :obstacle(obstacle) = chosen.shape else return @say("Every panel is 1 × 1.75 m.")
  subject = Subject.obstacle(obstacle, chosen.at, index)
  @dialog = :form(subject, Form.for_obstacle(obstacle, @working.plan.site))
}

// The form stays open if its answers are refused.
pub fn App.submit(edit self) {
  some(:form(subject, answers)) = edit @dialog else return
  plan = answered(@working.plan, subject, answers) catch problem {
    match problem {
      BadAnswer(answer) => answers.reject(answer)
      Refusal(reason) => answers.problem = reason.message
    }

    return
  }

  @dialog = none
  @change_to(plan)
}

fn answered(plan: Layout, subject: Subject, answers: Form) -> Layout {
  match subject {
    :roof => plan.on_roof(answers.roof())
    :wiring => plan.wired(answers.wiring())
    :obstacle(original, at, index) => {
      placed = Piece { at, shape: :obstacle(answers.obstacle(original)) }
      if index is some(replaced) { plan.replacing(replaced, placed) } else { plan.adding(placed) }
    }
  }
}
