import ./household { gb }

fn filled(take form: Form, values: [Str]) -> Form {
  for i, value in values { form.fields[i].value = value }
  form
}

test "only the line's speed has to be typed" {
  (settings, used) = read_settings(filled(for_settings(none), ["72 Mbit/s"]))
  expect settings == Settings { ..household.settings(), allowance: none, free_hours: none }
  expect used is none
}

test "every setting is read" {
  values = ["9 MB/s", "300 GB", "120 GB", "15", "0:00-6:00", "19:30"]
  expect read_settings(filled(for_settings(none), values))
    == (Settings { ..household.settings(), renewal_day: 15 }, some(120 * gb))
}

test "accepting the settings as they're shown changes nothing" {
  settings = Settings { ..household.settings(), capacity: 1_234_567, renewal_day: 31 }
  expect read_settings(for_settings(settings)) == (settings, none)
}

test "a mistake names its field" {
  var form = for_settings(household.settings())
  wrong = each(0..6)
  form.fields[wrong].value = "32"
  _ = read_settings(form) catch mistake {
    expect mistake.field == wrong
    return
  }

  expect false
}

test "a download is listed under its final name" {
  expect read_listing(filled(for_listing(none), [" Ann ", "film.mkv.part", "48 GB"]))
    == household.listings()[0]
}

test "accepting a download as it's shown changes nothing" {
  listing = Listing { ..household.listings()[2], expected: 1 << 30 }
  expect read_listing(for_listing(listing)) == listing
}

test "a download needs an owner, a file and a size" {
  expect read_listing(for_listing(none)) fails Mistake { field: 0, .. }
  expect read_listing(filled(for_listing(none), ["Ann", " "])) fails Mistake { field: 1, .. }
  expect read_listing(filled(for_listing(none), ["Ann", "a", "0 GB"])) fails Mistake {
    field: 2,
    ..,
  }
}
