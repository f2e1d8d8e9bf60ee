// What the screen says of the kept plan, whatever is selected.
import extra/tui { Run, Style }
import ./app { App }

pub fn sentences(state: App) -> List<Run> {
  kept = state.board.kept else return []
  night = state.when(state.outlook.seconds_until(kept.aim.movie_night))
  [
    Run {
      text: "The times follow the kept plan, for movie night at {night}.",
      style: Style { dim: true },
    },
  ]
}
