// What the screen says of the kept plan, whatever is selected.
import extra/tui { Run, Style }
import ./advice
import ./app { App }
import ./kept_plan { Aim }
import ./reminders { Action }
import ./titles
import ./verdict { Verdict }

pub fn sentences(state: App) -> List<Run> {
  kept = state.board.kept else return []
  due = due_lines(state)
  basis = if kept.aim is some(aim) {
    "the kept plan, for movie night at {state.when(state.outlook.seconds_until(aim.movie_night))}"
  } else {
    "what's left of the kept plan"
  }

  (if due.is_empty() { next_lines(state) } else { due })
    + verdict_lines(state)
    + [Run { text: "The times follow {basis}.", style: Style { dim: true } }]
}

fn due_lines(state: App) -> List<Run> {
  [(Action.pause, "Pause"), (Action.resume, "Resume")].filter_map(((action, verb)) => {
    names = try titles.for_notice(state, i => reminders.due(state, i) == action)
    Run { text: "{verb} {names} now", style: Style { color: :yellow, bold: true } }
  })
}

fn next_lines(state: App) -> List<Run> {
  steps = List.filled_by(state.watches.size, i => reminders.next_step(state, i))
  next = steps.filter_map(step => step).min_by(step => step.at else Size.largest()) else return []
  names = titles.for_notice(state, i => steps[i] == next) else panic("it's one of the steps")
  time = match next.at {
    some(at) => "at {state.when(at)}"
    none => "once {own_title(state)} is done"
  }

  [Run { text: "Next: {next.action.name} {names} {time}" }]
}

fn verdict_lines(state: App) -> List<Run> {
  verdict = state.verdict else return []
  aim = state.board.kept?.aim else panic("a verdict is about a download")
  chosen = state.board.aimed_at()
  statuses = state.outlook.diagnosis.statuses
  line = match verdict {
    :on_track(ready) => {
      condition = if aim.is_done() { allowance_condition(state) } else { time_condition(state) }
      advice.good_news("On track: {ready_text(state, aim, ready)}{condition}.")
    }
    :off_track(ready, runs_out) =>
      advice.bad_news("Off track: {reasons(state, aim, ready, runs_out)}.")
  }

  left_out =
    titles.for_notice(state, i => i != chosen and statuses[i].is_left_out()) else return [line]
  if not aim.is_done() { return [line, advice.without(left_out)] }
  [line] + allowance_lines(state, verdict, left_out)
}

// Once the plan's download is done, those that are left out can only use up the allowance sooner.
fn allowance_lines(state: App, judged: Verdict, names: Str) -> List<Run> {
  if state.board.settings.allowance is none { return [] }
  lasts = match judged {
    :on_track(_) | :off_track(_, none) => "lasts"
    :off_track(_, some(0)) => return []
    :off_track(_, some(_)) => "lasts that long"
  }

  [Run { text: "The allowance {lasts} if no more of {names} is fetched." }]
}

fn ready_text(state: App, aim: Aim, ready: Int) -> Text {
  verb = if aim.is_done() { "was done at" } else { "is ready by" }
  "{own_title(state)} {verb} {state.when(ready)}"
}

fn time_condition(state: App) -> Text {
  match state.rows().filter(i => reminders.due(state, i) is not none) {
    [] => ""
    [only] => {
      action = reminders.due(state, only) else panic("it's due")
      ", if {state.board.downloads[only].listing.owner} {action.name}s now"
    }
    else => ", if the reminders are followed now"
  }
}

// Once the plan's download is done, all that can still go wrong is that the allowance runs out.
fn allowance_condition(state: App) -> Text {
  if state.board.settings.allowance is none { return "" }
  match state.rows().filter(i => reminders.due(state, i) is some(:pause)) {
    [] => ""
    [only] => ", and the allowance lasts if {state.board.downloads[only].listing.owner} pauses now"
    else => ", and the allowance lasts if the reminders to pause are followed now"
  }
}

fn reasons(state: App, aim: Aim, ready: Int?, runs_out: Size?) -> Text {
  is_in_time = ready is some(at) and at <= state.outlook.seconds_until(aim.movie_night)
  timing = match ready {
    none => "{own_title(state)} has no finishing time"
    some(at) if is_in_time => ready_text(state, aim, at)
    some(at) if not aim.is_done() => "{own_title(state)} isn't ready until {state.when(at)}"
    some(at) => "{own_title(state)} wasn't done until {state.when(at)}"
  }

  out = runs_out else return timing
  shortage = if out == 0 and state.board.allowance_left() == 0 {
    "the allowance is used up"
  } else {
    "the allowance runs out at {state.when(out)}"
  }

  if is_in_time { "{shortage}, though {timing}" } else { "{timing}, and {shortage}" }
}

fn own_title(state: App) -> Text {
  titles.one_for_notice(state, state.board.aimed_at() else panic("the plan has one"))
}
