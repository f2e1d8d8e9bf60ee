// Keeping a plan, and seeing it through.
part of app

// Why there's no plan to keep.
pub table Refusal | text: Str {
  trying_pauses   | "Tried pauses can't be kept. Esc undoes them."
  nothing_listed  | "There's no plan to keep, since nothing is listed."
  done            | "There's no plan to keep, since this download is done."
  unmeasured      | "There's no plan to keep, since the board can't tell when this download finishes."
  too_slow        | "There's no plan to keep, since no pause gets it there in time."
  short_of_data   | "There's no plan to keep, since none was found within the allowance."
}

pub fn App.refusal_to_keep(self) -> Refusal? {
  match @preview {
    :planned(_, _) => none
    :tried(_, _) => :trying_pauses
    :too_slow(_) => :too_slow
    :short_of_data => :short_of_data
    :nothing => match @outlook.diagnosis.statuses.get(@selected) {
      none => :nothing_listed
      some(:finished) => :done
      some(_) => :unmeasured
    }
  }
}

// Keeps the plan on show, if there is one, in place of any other.
pub fn App.keep_plan(edit self, now: Moment) {
  :planned(_, pauses) = @preview else return

  var roles = Map<Text, Role>()
  for i, pause in pauses {
    if pause == Pause {} and i != @selected { continue }
    roles[@board.downloads[i].listing.file] = Role {
      source: @outlook.belief_in(i, @board.settings.capacity),
      makes_way: pause.makes_way,
      saves_data_until: if pause.saves_data_until > 0 {
        some(@outlook.moment_of(pause.saves_data_until))
      } else {
        none
      },
    }
  }

  aim = Aim {
    file: @board.downloads[@selected].listing.file,
    movie_night: @outlook.moment_of(@outlook.movie_night),
  }

  @board.kept = KeptPlan { aim, roles }
  @after_edit(now)
}

pub fn App.forget_plan(edit self, now: Moment) {
  @board.kept = none
  @after_edit(now)
}
