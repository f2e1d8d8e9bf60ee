// Finds pauses that get one download ready for movie night without using up the allowance.
import ./forecast { Forecast, Line, Time, Transfer }
import ./positions
import ./sharing
import ./units { Speed }

// The allowance has to last until `month_end`, which is the first renewal after the deadline.
// `renewal` is the first one from now, so it's either the same or a month earlier.
pub data Goal { chosen: Size, deadline: Time, renewal: Time, month_end: Time }

pub data Pause {
  // It's paused until the chosen download is ready.
  makes_way: Bool = false,
  // Until this time, it runs only in the free hours.
  saves_data_until: Time = 0,
}

pub type Advice =
  | ready(List<Pause>)  // There's a Pause for each transfer, and most of them are empty.
  | too_slow            // It would be late even with the line to itself and no allowance to mind.
  | short_of_data

pub fn advise(line: Line, transfers: [Transfer], goal: Goal) -> Advice {
  require goal.chosen < transfers.size

  claim if result is :ready(pauses) {
    pauses.size == transfers.size and works(line, transfers, goal, pauses)
  }

  // Nobody is asked to make way for a download that's already at its source's limit.
  claim if result is :ready(pauses) and is_at_limit(line, transfers, goal.chosen) {
    every pause in pauses { not pause.makes_way }
  }

  claim if result is :ready(pauses) and has_room_for_source(line, transfers, goal.chosen) {
    every pause in pauses { not pause.makes_way }
  }

  // Nobody is asked to pause for nothing, or to wait past the renewal for nothing.
  claim if result is :ready(pauses) {
    every i in 0..pauses.size {
      every kind: PauseKind { is_needed(line, transfers, goal, pauses, i, kind) }
    }
  }

  // "No pause gets it there in time" is said only if its source or the whole line couldn't.
  claim if result is :too_slow
      and goal.deadline <= min(goal.month_end, forecast.end_of(line.periods, line.periods.size)) {
    transfers[goal.chosen].remaining
      > min(transfers[goal.chosen].limit, line.capacity) * goal.deadline
  }

  var pauses = List.filled(transfers.size, Pause {})
  if works(line, transfers, goal, pauses) { return :ready(pauses) }

  // Start from pausing all the others as much as could help, and then lift what isn't needed.
  pauses = List.filled(transfers.size, Pause {
    makes_way: not is_at_limit(line, transfers, goal.chosen),
    saves_data_until: goal.month_end,
  })

  pauses[goal.chosen] = Pause {}
  proof pausing_the_others_makes_room(
    line.capacity,
    transfers,
    with_pauses(transfers, pauses, goal.chosen),
    goal.chosen,
  )
  if not is_in_time(line, transfers, goal, pauses) { return :too_slow }

  for until in own_pauses(line, transfers, goal, pauses) {
    pauses[goal.chosen].saves_data_until = until
    if works(line, transfers, goal, pauses) {
      lift_needless(line, transfers, goal, edit pauses)
      return :ready(pauses)
    }
  }

  :short_of_data
}

pub fn with_pauses(transfers: [Transfer], pauses: [Pause], chosen: Size) -> List<Transfer> {
  require pauses.size == transfers.size

  List.filled_by(transfers.size, i => Transfer {
    ..transfers[i],
    waits_for: if pauses[i].makes_way { some(chosen) } else { none },
    saves_data_until: pauses[i].saves_data_until,
  })
}

// The speeds bring all of the chosen download by the deadline, and leave some of the allowance in
// each period until the month's end. This shares nothing with `works`, which guides the search.
pub spec fn meets_goal(played: Forecast, line: Line, transfers: [Transfer], goal: Goal) -> Bool {
  goal.chosen < transfers.size
    and played.finishes.size == transfers.size
    and played.finishes[goal.chosen] is some(at)
    and at <= goal.deadline
    and forecast.received_by(played.stretches, goal.chosen, at) >= transfers[goal.chosen].remaining
    and played.lasts_until(line, goal.month_end)
}

// Returns the whole forecast for a plan, as the screen shows it.
pub fn play(line: Line, transfers: [Transfer], goal: Goal, pauses: [Pause]) -> Forecast {
  require goal.chosen < transfers.size and pauses.size == transfers.size

  claim result.is_right_for(line, with_pauses(transfers, pauses, goal.chosen), line.periods.size)
  claim if works(line, transfers, goal, pauses) { meets_goal(result, line, transfers, goal) }

  paused = with_pauses(transfers, pauses, goal.chosen)
  count = line.periods_until(goal.month_end)
  played = forecast.play_past(line, paused, count)
  spec first = forecast.play_first(line, paused, count)
  prove if first.runs_out is none { played.lasts_until(line, goal.month_end) } by {
    forecast.later_periods_spend_nothing_earlier(first, played, line, count, goal.month_end)
  }

  played
}

// The chosen download is ready by the deadline, and the allowance lasts until the month's end.
pub fn works(line: Line, transfers: [Transfer], goal: Goal, pauses: [Pause]) -> Bool {
  paused = with_pauses(transfers, pauses, goal.chosen)
  played = forecast.play_first(line, paused, line.periods_until(goal.month_end))
  played.runs_out is none and played.finishes[goal.chosen] is some(at) and at <= goal.deadline
}

// Would it be ready if data cost nothing?
fn is_in_time(line: Line, transfers: [Transfer], goal: Goal, pauses: [Pause]) -> Bool {
  works(Line { ..line, allowance: none }, transfers, goal, pauses)
}

// Does it get all that its source supplies, even with every other download running?
pub fn is_at_limit(line: Line, transfers: [Transfer], chosen: Size) -> Bool {
  require chosen < transfers.size

  claim result == fits_beside_all(line.capacity, transfers, chosen)
  claim if has_room_for_source(line, transfers, chosen) { result }

  sources = transfers.map(transfer => transfer.source())
  sharing.speeds(line.capacity, sources)[chosen] == transfers[chosen].limit
}

spec fn fits_beside_all(capacity: Int, transfers: [Transfer], chosen: Size) -> Bool {
  require chosen < transfers.size

  own = transfers[chosen].source()
  own.limit == 0
    or transfers.sum(other => sharing.taken_before(own, own.limit, other.source())) <= capacity
}

// With nothing paused, the line has room for all that the chosen download's source supplies.
pub spec fn has_room_for_source(line: Line, transfers: [Transfer], chosen: Size) -> Bool {
  chosen < transfers.size
    and (every transfer in transfers { transfer.waits_for is none })
    and forecast.has_room_for(line.capacity, transfers, chosen, transfers[chosen].limit)
}

// Returns how long the chosen download might itself keep to the free hours, the simplest first: not
// at all, until a renewal, all the way, until the last minute that still gets it there, or just
// long enough for this month's allowance to last until the next.
fn own_pauses(line: Line, transfers: [Transfer], goal: Goal, pauses: [Pause]) -> List<Time> {
  latest = latest_start(line, transfers, goal, pauses)
  if goal.renewal >= goal.deadline { return [0, goal.deadline, latest] }
  [0, goal.renewal, goal.deadline, latest, earliest_start(line, transfers, goal, pauses)]
}

// It's a whole number of minutes before the deadline, so that the screen shows it exactly.
fn latest_start(line: Line, transfers: [Transfer], goal: Goal, pauses: [Pause]) -> Time {
  var trial = copy pauses
  early = fewest_minutes(goal.deadline.ceil_div(60), minutes => {
    trial[goal.chosen].saves_data_until = goal.deadline - minutes * 60
    is_in_time(line, transfers, goal, trial)
  })

  max(goal.deadline - early * 60, 0)
}

// It's a whole number of minutes before the renewal, and one more would use the allowance up.
fn earliest_start(line: Line, transfers: [Transfer], goal: Goal, pauses: [Pause]) -> Time {
  var trial = copy pauses
  early = fewest_minutes(goal.renewal / 60, minutes => {
    trial[goal.chosen].saves_data_until = goal.renewal - (minutes + 1) * 60
    paused = with_pauses(transfers, trial, goal.chosen)
    forecast.play_first(line, paused, line.periods_until(goal.renewal)).runs_out is not none
  })

  goal.renewal - early * 60
}

// Returns `limit` if nothing below it is enough. Whatever is more than enough has to be enough too.
fn fewest_minutes(limit: Size, is_enough: fn(Size) -> Bool) -> Size {
  var fewest = 0, most = limit
  while fewest < most {
    minutes = (fewest + most) / 2
    if is_enough(minutes) { most = minutes } else { fewest = minutes + 1 }
  }

  most
}

// Pauses that save data can last for weeks, so they're lifted first. The downloads that are nearest
// to their end come first too. Lifting one pause can make another needless, so this repeats.
fn lift_needless(line: Line, transfers: [Transfer], goal: Goal, edit pauses: List<Pause>) {
  proved require pauses.size == transfers.size and works(line, transfers, goal, pauses)

  claim works(line, transfers, goal, pauses)
  claim only_lifts(old pauses, pauses)
  claim every i in 0..pauses.size {
    every kind: PauseKind { is_needed(line, transfers, goal, pauses, i, kind) }
  }

  order = positions.below(transfers.size).sorted_by(i => transfers[i].remaining)
  loop {
    lifted_saving = lift_each(:saving_data, order, line, transfers, goal, edit pauses)
    shortened = lift_each(:saving_past_renewal, order, line, transfers, goal, edit pauses)
    lifted_way = lift_each(:making_way, order, line, transfers, goal, edit pauses)
    if not lifted_saving and not shortened and not lifted_way { return }
  }
}

// Returns false if every pause of this kind is needed.
fn lift_each(
  kind: PauseKind,
  order: [Int],
  line: Line,
  transfers: [Transfer],
  goal: Goal,
  edit pauses: List<Pause>,
) -> Bool {
  proved require works(line, transfers, goal, pauses)

  claim works(line, transfers, goal, pauses)
  claim only_lifts(old pauses, pauses)
  claim result
    or (pauses == old pauses
      and every i in order { is_needed(line, transfers, goal, pauses, i, kind) })

  var has_lifted = false
  for i in order {
    var trial = copy pauses
    trial[i] = pauses[i].without(kind, goal)
    if trial[i] != pauses[i] and works(line, transfers, goal, trial) {
      pauses = trial
      has_lifted = true
    }
  }

  has_lifted
}

// Either the download has no such pause, or the plan wouldn't work without it.
spec fn is_needed(
  line: Line,
  transfers: [Transfer],
  goal: Goal,
  pauses: [Pause],
  index: Int,
  kind: PauseKind,
) -> Bool {
  pause = pauses.get(index) else return true
  lifted = match kind {
    :saving_data => Pause { makes_way: pause.makes_way }
    :saving_past_renewal if pause.saves_data_until <= goal.renewal => pause
    :saving_past_renewal => Pause { makes_way: pause.makes_way, saves_data_until: goal.renewal }
    :making_way => Pause { saves_data_until: pause.saves_data_until }
  }

  lifted == pause or not works(line, transfers, goal, pauses.with_item_at(index, lifted))
}

proof fn pausing_the_others_makes_room(
  capacity: Speed,
  transfers: [Transfer],
  paused: [Transfer],
  chosen: Size,
) {
  require chosen < transfers.size == paused.size
  require every i in 0..paused.size { paused[i].source() == transfers[i].source() }
  require (every i in 0..paused.size { i == chosen or paused[i].waits_for == chosen })
    or fits_beside_all(capacity, transfers, chosen)

  claim forecast.has_room_for(capacity, paused, chosen, min(transfers[chosen].limit, capacity))
}

pub type PauseKind = saving_data | saving_past_renewal | making_way

fn Pause.without(self, kind: PauseKind, goal: Goal) -> Pause {
  match kind {
    :saving_data => Pause { ..self, saves_data_until: 0 }
    :saving_past_renewal => Pause { ..self, saves_data_until: min(@saves_data_until, goal.renewal) }
    :making_way => Pause { ..self, makes_way: false }
  }
}

spec fn only_lifts(before: [Pause], after: [Pause]) -> Bool {
  after.size == before.size
    and every i in 0..after.size { before[i].makes_way or not after[i].makes_way }
}
