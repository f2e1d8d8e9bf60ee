// The two gauges at the top of the screen: how busy the line is, and how much allowance is left.
import extra/term_ui as ui
import extra/tui { Color, Style }
import ./app { App }
import ./units { amount_text, speed_text }

pub fn show(state: App) {
  line_gauge(state)
  allowance_gauge(state)

  // This has the row below them to itself, so that it fits on a narrow screen.
  if state.outlook.is_beyond_allowance {
    ui.label("We're fetching beyond the allowance.", style: Style { color: :red, bold: true })
  } else if state.board.kept is none {
    ui.label("")
  }
}

fn line_gauge(state: App) {
  traffic = state.outlook.diagnosis.traffic
  capacity = state.board.settings.capacity
  verdict = if traffic.total > capacity + capacity / 4 {
    "so is its speed set too low?"
  } else if traffic.is_full {
    "full"
  } else {
    "room to spare"
  }

  text = "{speed_text(traffic.total)} of {speed_text(capacity)}, {verdict}"
  gauge(
    "Line",
    min(traffic.total, capacity),
    capacity,
    if traffic.is_full { :yellow } else { :green },
    text,
  )
}

fn allowance_gauge(state: App) {
  used = state.board.used
  monthly = state.board.settings.allowance
    else return gauge("Allowance", 0, 1, :green, "no limit, {amount_text(used)} used this month")

  ahead = state.outlook
  free = if ahead.is_free_now { ", free now" } else { "" }
  basis = if state.board.kept is none { "" } else { " (kept plan)" }
  runs_out: Text? = match ahead.forecast.runs_out {
    some(at) if at < ahead.renewal and used < monthly => "runs out {state.when(at)}{free}{basis}"
    else => none
  }

  will_renew = state.board.will_renew(state.zone, ahead.now)
  (color, verdict) = if not will_renew {
    (Color.red, "won't renew: correct the usage with s")
  } else if used >= monthly {
    (Color.red, "none left until {state.when(ahead.renewal)}{free}")
  } else if runs_out is some(warning) {
    (Color.red, warning)
  } else {
    (Color.green, "renews {state.when(ahead.renewal)}{free}")
  }

  text = "{amount_text(used)} of {amount_text(monthly)}, {verdict}"
  gauge("Allowance", min(used, monthly), monthly, color, text)
  if not will_renew and runs_out is some(warning) {
    ui.label("It {warning}.", style: Style { color })
  }
}

fn gauge(title: Str, done: Size, total: Size, color: Color, text: Str) {
  ui.row(gap: 1, () => {
    ui.label(title, width: :fixed(9))
    ui.progress_bar(done, total, style: Style { color }, width: :percent(15))
    ui.label(text, width: :fill)
  })
}
