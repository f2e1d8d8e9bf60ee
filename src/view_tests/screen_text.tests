// Picks the parts of a screen out of its text.

// Does the screen have these words, on one line or wrapped?
pub fn says(shown: Str, words: Str) -> Bool { shown.words().list().join(" ").contains(words) }

// Returns the first line that starts with `start`, with single spaces between its words.
pub fn row(shown: Str, start: Str) -> Text {
  line = shown.lines().first_where(each => each.trim().starts_with(start)) else return ""
  line.words().list().join(" ")
}

// Returns the table's rows for the first three downloads, with single spaces between their words.
pub fn table_rows(shown: Str) -> List<Text> {
  heading = shown.lines().find_where(line => line.contains("Finishes")) else return []
  shown.lines()[heading + 1..heading + 4].map(line => line.words().list().join(" "))
}

// Returns what the panel says, as one line.
pub fn panel(shown: Str) -> Text {
  inside = shown.lines().filter_map(line => line.strip_prefix("│")).join(" ")
  inside.replace("│", "").words().list().join(" ")
}

// Returns a download's row of the chart, with each run of one bar shortened to a single one.
pub fn chart(shown: Str, owner: Str) -> Text {
  line = shown.lines().last_where(each => each.starts_with(owner)) else return ""
  var shape = line[owner.size..].trim().char_list()
  shape.dedup()
  shape.map(bar => "{bar}").join("")
}

// Returns the screen's reminders, or else its next step.
pub fn reminder(shown: Str) -> Text {
  ["Pause ", "Resume ", "Next: "]
    .map(start => row(shown, start))
    .filter(line => line != "")
    .join("; ")
}

// Returns the verdict, which may be wrapped, with any downloads that it leaves out.
pub fn verdict(shown: Str) -> Text {
  lines = shown.lines()
  start = lines.find_where(line => line.starts_with("On track") or line.starts_with("Off track"))
    else return ""
  end = lines.find_where(line => line.starts_with("The times follow")) else panic("{shown}")
  lines[start..end].join(" ").words().list().join(" ")
}
