import ./household { gb }

fn filled(take form: Form, values: [Str]) -> Form {
  for i, value in values { form.fields[i].value = value }
  form
}

test "only the line's speed has to be typed" {
  (settings, used) = read_settings(filled(for_settings(none), ["72 Mbit/s"]))
  expect settings == Settings { ..household.settings(), allowance: none, free_hours: none }
  expect used is none
}

test "every setting is read" {
  values = ["9 MB/s", "300 GB", "120 GB", "15", "0:00-6:00", "19:30"]
  expect read_settings(filled(for_settings(none), values))
    == (Settings { ..household.settings(), renewal_day: 15 }, some(120 * gb))
}

test "accepting the settings as they're shown changes nothing" {
  settings = Settings { ..household.settings(), capacity: 1_234_567, renewal_day: 31 }
  expect read_settings(for_settings(settings)) == (settings, none)
}

test "a mistake names its field" {
  var form = for_settings(household.settings())
  wrong = each(0..6)
  form.fields[wrong].value = "32"
  _ = read_settings(form) catch mistake {
    expect mistake.field == wrong
    return
  }

  expect false
}
