// What a parent types, and how it's checked.
import time
import unicode
import ./board { FileSize, Listing, Settings }
import ./files
import ./time_text
import ./units

// `field` is the position of the field that's wrong.
pub data Mistake { field: Size, message: Text }

pub data Field { label: Text, hint: Text, value: Text }

pub data Form { fields: List<Field>, mistake: Mistake? = none }

// Returns what a field says, or none if it's blank. If `parse` refuses it, this fails with
// `advice`.
fn Form.optional<T: Owned>(self, field: Size, advice: Str, parse: fn(Str) -> T?) -> T? {
  if @fields[field].value.is_blank() { return none }
  some(@required(field, advice, parse))
}

fn Form.required<T: Owned>(self, field: Size, advice: Str, parse: fn(Str) -> T?) -> T {
  parse(@fields[field].value.trim()) else fail Mistake { field, message: advice }
}

const speed_advice = "Write a speed such as 50 Mbit/s or 6 MB/s."
const amount_advice = "Write an amount such as 4.7 GB or 700 MB."

pub fn for_settings(current: Settings?) -> Form {
  Form {
    fields: [
      Field {
        label: "Line speed",
        hint: "50 Mbit/s or 6 MB/s",
        value: current.map(now => "{units.exact_amount_text(now.capacity)}/s") else "",
      },
      Field {
        label: "Allowance",
        hint: "300 GB, or blank for no monthly limit",
        value: (current?.allowance).map(units.exact_amount_text) else "",
      },
      Field { label: "Used so far", hint: "120 GB, or blank to keep the count", value: "" },
      Field { label: "Renews on day", hint: "1 to 31", value: "{current?.renewal_day else 1}" },
      Field {
        label: "Free hours",
        hint: "00:00-06:00, or blank for none",
        value: (current?.free_hours).map(time_text.free_hours_text) else "",
      },
      Field {
        label: "Movie night",
        hint: "19:30 or Fri 19:30",
        value: (current?.movie_night).map(time_text.movie_night_text) else "19:30",
      },
    ],
  }
}

// Returns the settings, and the month's usage if that was filled in.
pub fn read_settings(form: Form) -> (Settings, units.Amount?) {
  capacity = form.required(0, speed_advice, units.parse_speed)
  allowance = form.optional(1, amount_advice, units.parse_amount)
  used = form.optional(2, amount_advice, units.parse_amount)
  renewal_day =
    form.required(3, "Write a day from 1 to 31.", text => time.Day.of(try text.to_int()))
  free_hours =
    form.optional(4, "Write two different times, as in 23:00-06:00.", time_text.parse_free_hours)
  movie_night =
    form.required(5, "Write a time such as 19:30 or Fri 19:30.", time_text.parse_movie_night)
  (Settings { capacity, allowance, renewal_day, free_hours, movie_night }, used)
}

const file_field = 1

pub fn for_listing(current: Listing?) -> Form {
  Form {
    fields: [
      Field { label: "Whose", hint: "Ann", value: current?.owner else "" },
      Field {
        label: "File",
        hint: "film.mkv, in the downloads folder",
        value: current?.file else "",
      },
      Field {
        label: "Expected size",
        hint: "4.7 GB",
        value: current.map(now => units.exact_amount_text(now.expected)) else "",
      },
      Field {
        label: "Speed limit",
        hint: "2 MB/s, or blank if there's none",
        value: (current?.limit).map(limit => "{units.exact_amount_text(limit)}/s") else "",
      },
    ],
  }
}

pub fn read_listing(form: Form) -> Listing {
  Listing {
    owner: form.required(0, "Say whose download it is.", parse_name),
    file: form.required(file_field, "Name the file.", text => parse_name(files.final_name(text))),
    expected: form.required(2, amount_advice, text => FileSize.of(try units.parse_amount(text))),
    limit: form.optional(3, speed_advice, units.parse_speed),
  }
}

pub fn file_mistake(reason: Str) -> Mistake {
  Mistake { field: file_field, message: "That file can't be listed: {reason}." }
}

fn parse_name(text: Str) -> Text? {
  if unicode.trim(text).is_empty() { none } else { text }
}
