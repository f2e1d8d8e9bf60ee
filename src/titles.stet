// Names several downloads in a sentence, as in "Ann's film.mkv and Ben's game.iso". Each way of
// listing them returns none if no download matches.
import extra/tui
import ./app { App }

// Any more would push the list off the screen.
const most_names = 4

// A narrow screen has room for the rest of a notice beside this many columns of names.
const notice_width = 60

// For the panel. If there are too many, a count and `rest` take the last name's place.
pub fn for_panel(
  state: App,
  rest: Str = "more with this mark",
  matches: fn(Size) -> Bool,
) -> Text? {
  names = matching(state, matches)
  if names.is_empty() { return none }
  joined(names, if names.size > most_names { most_names - 1 } else { names.size }, rest)
}

// For the kept plan's notice. It has as many names as fit, or else the start of the first.
pub fn for_notice(state: App, matches: fn(Size) -> Bool) -> Text? {
  names = matching(state, matches)
  first = try names.first()
  for shown in reverse 2..=min(names.size, most_names) {
    text = joined(names, shown, "more")
    if tui.display_width(text) <= notice_width { return text }
  }

  rest = if names.size > 1 { " and {names.size - 1} more" } else { "" }
  tui.truncate(first, notice_width - rest.size) + rest
}

pub fn one_for_notice(state: App, index: Size) -> Text {
  tui.truncate(state.title(index), notice_width)
}

fn matching(state: App, matches: fn(Size) -> Bool) -> List<Text> {
  state.rows().filter(matches).map(i => state.title(i))
}

// Lists the first `shown` names, and counts any others.
fn joined(names: [Text], shown: Size, rest: Str) -> Text {
  if shown < names.size {
    return "{names[..shown].join(", ")} and {names.size - shown} {rest}"
  }

  if shown == 1 { names[0] } else { "{names[..shown - 1].join(", ")} and {names[shown - 1]}" }
}
