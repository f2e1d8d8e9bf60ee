// What the screen says of the kept plan, whatever is selected.
import extra/tui { Run, Style }
import ./advice
import ./app { App }
import ./reminders { Action }

// A list of names is cut to this many columns, so that a narrow screen has room for the rest.
const names_width = 60

pub fn sentences(state: App) -> List<Run> {
  kept = state.board.kept else return []
  due = due_lines(state)
  basis = if kept.aim is some(aim) {
    "the kept plan, for movie night at {state.when(state.outlook.seconds_until(aim.movie_night))}"
  } else {
    "what's left of the kept plan"
  }

  (if due.is_empty() { next_lines(state) } else { due })
    + [Run { text: "The times follow {basis}.", style: Style { dim: true } }]
}

fn due_lines(state: App) -> List<Run> {
  [(Action.pause, "Pause"), (Action.resume, "Resume")].filter_map(((action, verb)) => {
    names = try titles(state, i => reminders.due(state, i) == action)
    Run { text: "{verb} {names} now", style: Style { color: :yellow, bold: true } }
  })
}

fn next_lines(state: App) -> List<Run> {
  steps = List.filled_by(state.watches.size, i => reminders.next_step(state, i))
  next = steps.filter_map(step => step).min_by(step => step.at else Size.largest()) else return []
  names = titles(state, i => steps[i] == next) else panic("it's one of the steps")
  time = match next.at {
    some(at) => "at {state.when(at)}"
    none =>
      "once {titles(state, i => state.board.aimed_at() == i) else panic("it's awaited")} is done"
  }

  [Run { text: "Next: {next.action.name} {names} {time}" }]
}

// Lists the downloads that match, or returns none if there aren't any.
fn titles(state: App, matches: fn(Size) -> Bool) -> Text? {
  names = List.filled_by(state.watches.size, i => i).filter(matches).map(i => state.title(i))
  first = try names.first()
  for shown in reverse 2..=min(names.size, advice.most_names) {
    text = if shown == names.size {
      "{names[..shown - 1].join(", ")} and {names[shown - 1]}"
    } else {
      "{names[..shown].join(", ")} and {names.size - shown} more"
    }

    if tui.display_width(text) <= names_width { return text }
  }

  rest = if names.size > 1 { " and {names.size - 1} more" } else { "" }
  tui.truncate(first, names_width - rest.size) + rest
}
