// What the screen says of the kept plan, whatever is selected.
import extra/tui { Run, Style }
import ./app { App }

pub fn sentences(state: App) -> List<Run> {
  kept = state.board.kept else return []
  aim = kept.aim else return [aside("The times follow what's left of the kept plan.")]
  night = state.when(state.outlook.seconds_until(aim.movie_night))
  [aside("The times follow the kept plan, for movie night at {night}.")]
}

fn aside(text: Str) -> Run { Run { text, style: Style { dim: true } } }
