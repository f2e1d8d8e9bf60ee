// What would happen with some pauses. Nothing is really paused.
import ./forecast { Forecast, Line, Time, Transfer }
import ./outlook { Outlook }
import ./plan { Goal, Pause }
import ./units { Speed }

pub type Preview =
  | nothing
  | planned(Forecast, List<Pause>)
  // It has when the download would finish with the line to itself and no allowance to mind.
  | too_slow(Time?)
  | short_of_data
  // Someone chose the pauses, which are true for each download that stops for good.
  | tried(Forecast, List<Bool>)

pub fn Preview.forecast(self) -> read Forecast? {
  match self {
    :planned(played, _) | :tried(played, _) => played
    :nothing | :too_slow(_) | :short_of_data => none
  }
}

// What the screen relies on when it shows this beside `ahead`, with `chosen` selected.
pub spec fn Preview.is_honest(self, ahead: Outlook, chosen: Size) -> Bool {
  match self {
    :planned(played, pauses) => ahead.keeps_to_limits(played)
      and ahead.credits_no_pause(played)
      and plan.meets_goal(played, ahead.line, ahead.transfers, Goal {
        chosen,
        deadline: ahead.movie_night,
        renewal: ahead.renewal,
        month_end: ahead.renewal_after_movie_night,
      })
      and if ahead.diagnosis.statuses[chosen].is_source_bound() {
        every pause in pauses { not pause.makes_way }
      }
    :tried(played, _) => ahead.keeps_to_limits(played)
      and ahead.credits_no_pause(played)
      and played.minds_allowance(ahead.forecast_line, ahead.line.periods.size)
    :nothing | :too_slow(_) | :short_of_data => true
  }
}

// These pauses are added to the kept plan's.
pub fn with_paused(ahead: Outlook, take paused: List<Bool>) -> Preview {
  require paused.size == ahead.transfers.size

  claim result is :tried(_, _) and every chosen: Size { result.is_honest(ahead, chosen) }

  transfers = List.filled_by(paused.size, i => {
    kept = ahead.kept_transfers[i]
    if paused[i] { Transfer { ..kept, limit: 0 } } else { kept }
  })

  played = forecast.play(ahead.forecast_line, transfers)
  proof outlook.no_forecast_beats_a_source(ahead, transfers, played)
  :tried(played, paused)
}

// A chosen download that isn't moving is taken to start now, with a source that supplies
// `if_started`.
pub fn for_movie_night(ahead: Outlook, chosen: Size, if_started: Speed) -> Preview {
  claim result.is_honest(ahead, chosen)
  claim if ahead.transfers[chosen].remaining == 0 { result is :nothing }

  // The pauses that are shown are the search's, and the forecast beside them is theirs.
  claim if result is :planned(played, pauses) {
    plan.advise(ahead.line, starting(ahead, chosen, if_started), goal_of(ahead, chosen))
        == :ready(pauses)
      and played == plan.play(
        ahead.line,
        starting(ahead, chosen, if_started),
        goal_of(ahead, chosen),
        pauses,
      )
  }

  claim if result is :too_slow(_) {
    plan.advise(ahead.line, starting(ahead, chosen, if_started), goal_of(ahead, chosen))
      is :too_slow
  }

  if ahead.transfers[chosen].remaining == 0 { return :nothing }

  transfers = starting(ahead, chosen, if_started)
  goal = goal_of(ahead, chosen)
  match plan.advise(ahead.line, transfers, goal) {
    :ready(pauses) => {
      played = plan.play(ahead.line, transfers, goal, pauses)
      proof forecast.like_lines_end_together(
        ahead.forecast_line, ahead.line, ahead.line.periods.size,
      )
      proof outlook.no_forecast_beats_a_source(
        ahead,
        plan.with_pauses(transfers, pauses, chosen),
        played,
      )

      // Proving this part first keeps the proof quick.
      prove ahead.keeps_to_limits(played)

      :planned(played, pauses)
    }
    :too_slow => :too_slow(
      forecast.play(Line { ..ahead.line, allowance: none }, [transfers[chosen]]).finishes[0]
    )
    :short_of_data => :short_of_data
  }
}

// Nobody has seen how the line is shared once that download runs, so the shares are then even.
pub fn starting(ahead: Outlook, chosen: Size, if_started: Speed) -> List<Transfer> {
  if ahead.diagnosis.statuses[chosen].is_in_forecast() { return ahead.transfers }
  List.filled_by(ahead.transfers.size, i => Transfer {
    remaining: ahead.transfers[i].remaining,
    limit: if i == chosen { if_started } else { ahead.diagnosis.even_limits[i] },
  })
}

fn goal_of(ahead: Outlook, chosen: Size) -> Goal {
  Goal {
    chosen,
    deadline: ahead.movie_night,
    renewal: ahead.renewal,
    month_end: ahead.renewal_after_movie_night,
  }
}
