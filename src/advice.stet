// Puts the selected download's state, and the preview, into sentences.
import extra/tui { Run, Style }
import ./app { App }
import ./counting
import ./forecast { Forecast, Time }
import ./plan { Pause }
import ./status { Status }
import ./time_text
import ./titles
import ./units { amount_text, speed_text }

// These stand beside a plan's steps, and in the list beside the downloads that each step is for.
pub const making_way_mark = "‖"
pub const saving_data_mark = "$"

pub fn sentences(state: App) -> List<Run> {
  [Run { text: state_text(state) }] + speed_lines(state) + preview_lines(state)
}

table explain(status: Status) -> Text {
  :cant_look(reason, _)         => "Can't look at it: {reason}."
  :finished                     => "It's done."
  :being_filled                 => "It's still being written without growing, so it can't be measured."
  :past_size                    => "It's still growing, so its size needs editing."
  :missing or :waiting_for_file => "Its file isn't there."
  :stopped or :waiting          => "Its file isn't growing."
  :measuring or :maybe_finished => "Its speed is being measured."
  :out_of_data                  => "The allowance is used up."
  :at_limit                     => "It's at its limit, so no pause speeds it up."
  :slow_source                  => "Its source is slow, so no pause speeds it up."
  :full_line                    => "It's held back by the full line."
  :running_on_a_pause           => "With nothing paused, it may not keep this speed."
  :running_before_a_start       => "It may not keep this speed beside one that has yet to start."
  :paused                       => "It's paused for the kept plan."
  :running_on_belief            => "Its source is believed to be as fast as when the plan was kept."
}

fn state_text(state: App) -> Text {
  download = state.board.downloads[state.selected]
  status = state.outlook.diagnosis.statuses[state.selected]
  if status is :cant_look(_, _) | :being_filled { return explain(status) }

  var text = "{amount_text(download.followed.size())} of {amount_text(download.listing.expected)}. "
  text.add(explain(status))
  thrown_away = counting.thrown_away(download)
  if thrown_away > 0 { text.add(" Restarts threw away {amount_text(thrown_away)}.") }

  text
}

// Says how the selected download's speed will change in the forecast.
fn speed_lines(state: App) -> List<Run> {
  phases = state.outlook.forecast.phases(state.selected)
  if phases.is_empty() { return [] }

  parts = phases.first_items(3).map(phase => {
    speed = if phase.speed == 0 { "waits" } else { speed_text(phase.speed) }
    "{speed} until {state.when(phase.end)}"
  })

  basis = if state.board.kept is none { "no pauses" } else { "the kept plan" }
  [Run { text: "With {basis}: {parts.join(", then ")}{if phases.size > 3 { "…" } else { "." }}" }]
}

pub fn preview_lines(state: App) -> List<Run> {
  match state.preview {
    :nothing => []
    :tried(played, _) =>
      tried_lines(state, played) + left_out(state, i => state.watches[i].is_tried_paused)
    :planned(played, pauses) => {
      ready = played.finishes[state.selected] else panic("a plan gets its download ready")
      plan_lines(state, ready, pauses) + left_out(state, i => i == state.selected)
    }
    :too_slow(soonest) => {
      at = soonest.map(time => "until {state.when(time)}") else "over a year"
      [bad_news("No pause gets it there in time. With the line to itself it would take {at}.")]
        + unmeasured(state)
    }
    :short_of_data => [
      bad_news(
        "The line could get it there in time, but no pauses were found that do it without using up the allowance."
      ),
    ] + unmeasured(state)
  }
}

fn plan_lines(state: App, ready: Time, pauses: [Pause]) -> List<Run> {
  var steps = List<Text>()
  if not state.outlook.diagnosis.statuses[state.selected].is_in_forecast()
      and pauses[state.selected] == Pause {} {
    steps.push("• start it now")
  }

  if titles.for_panel(state, i => pauses[i].makes_way) is some(names) {
    steps.push("{making_way_mark} pause {names} until it's ready")
  }

  var ends = pauses.map(pause => pause.saves_data_until).filter(until => until > 0).sorted()
  ends.dedup()
  for until in ends {
    names =
      titles.for_panel(state, i => pauses[i].saves_data_until == until) else panic("one ends then")
    action = if state.board.settings.free_hours is none {
      "pause {names}"
    } else {
      "run {names} only in the free hours"
    }

    steps.push("{saving_data_mark} {action} until {state.when(until)}, to save data")
  }

  allowance = if state.board.settings.allowance is none { "" } else { ", within the allowance" }
  promise = "Ready by {state.when(ready)}{allowance}"
  if steps.is_empty() { return [good_news("{promise}, with no pauses.")] }
  [good_news("{promise}, if you:")] + steps.map(step => Run { text: step })
}

fn tried_lines(state: App, played: Forecast) -> List<Run> {
  names = titles.for_panel(state, i => state.watches[i].is_tried_paused)
    else panic("a pause is being tried")
  basis = if state.board.kept is none { "" } else { ", on top of the kept plan" }
  var lines: List<Run> = [Run { text: "{making_way_mark} Trying a pause of {names}{basis}." }]
  if state.outlook.diagnosis.statuses[state.selected].is_in_forecast()
      and not state.watches[state.selected].is_tried_paused {
    lines.push(tried_finish(state, played))
  }

  if played.runs_out is some(at) and at < state.outlook.renewal_after_movie_night {
    lines.push(bad_news("The allowance would run out by {state.when(at)}."))
  } else if state.outlook.is_beyond_allowance {
    lines.push(bad_news("The allowance is already used up."))
  } else if state.board.settings.allowance is not none {
    lines.push(good_news("The allowance would last."))
  }

  lines
}

fn tried_finish(state: App, played: Forecast) -> Run {
  if state.outlook.has_open_pause(state.selected) { return bad_news("Its time isn't known.") }
  ready = played.finishes[state.selected] else return bad_news("It would take over a year.")

  // A download at its limit can still be held up less by its own pause or by the allowance, which
  // isn't more speed.
  transfer = state.outlook.kept_transfers[state.selected]
  cause = if not transfer.keeps_speed {
    ""
  } else if transfer.waits_for is some(other)
      and played.finishes[other] != state.outlook.forecast.finishes[other] {
    " (its own pause ends sooner)"
  } else {
    " (more allowance is left for it)"
  }

  gain = match state.outlook.forecast.finishes[state.selected] {
    some(before) if before <= ready => ", which is no sooner"
    some(before) => ", {time_text.length_text(before - ready)} sooner{cause}"
    none => cause
  }

  text = "Ready by {state.when(ready)}{gain}."
  if ready <= state.outlook.movie_night {
    good_news("{text} That's in time.")
  } else {
    bad_news("{text} That's too late.")
  }
}

// The forecast gives nothing to a download that's stopped, missing, over its size or can't be
// measured, so a promise depends on that. It may have been stopped only because a plan asked for
// it.
fn left_out(state: App, is_exempt: fn(Size) -> Bool) -> List<Run> {
  statuses = state.outlook.diagnosis.statuses
  names = titles.for_panel(
    state,
    rest: "others",
    i => statuses[i].is_left_out() and not is_exempt(i),
  ) else return []
  [without(names)]
}

pub fn without(names: Str) -> Run { Run { text: "That's if no more of {names} is fetched." } }

// A download that can't be measured is still using the line, so even bad news may be its doing.
fn unmeasured(state: App) -> List<Run> {
  left_out(state, i => state.outlook.diagnosis.statuses[i].completion() is not :being_filled)
}

pub fn good_news(text: Str) -> Run { Run { text, style: Style { color: :green, bold: true } } }

pub fn bad_news(text: Str) -> Run { Run { text, style: Style { color: :red, bold: true } } }
