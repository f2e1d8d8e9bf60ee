// Keeping a plan, and seeing it through.
part of app

// How long a download has to run before it's no longer waiting.
const time_to_resume = 15s

// Why there's no plan to keep.
pub table Refusal | text: Str {
  trying_pauses   | "Tried pauses can't be kept. Esc undoes them."
  nothing_listed  | "There's no plan to keep, since nothing is listed."
  done            | "There's no plan to keep, since this download is done."
  unmeasured      | "There's no plan to keep, since the board can't tell when this download finishes."
  too_slow        | "There's no plan to keep, since no pause gets it there in time."
  short_of_data   | "There's no plan to keep, since none was found within the allowance."
}

pub fn App.refusal_to_keep(self) -> Refusal? {
  match @preview {
    :planned(_, _) => none
    :tried(_, _) => :trying_pauses
    :too_slow(_) => :too_slow
    :short_of_data => :short_of_data
    :nothing => match (@outlook.diagnosis.statuses.get(@selected))?.completion() {
      none => :nothing_listed
      some(:finished) => :done
      some(_) => :unmeasured
    }
  }
}

// Keeps the plan on show, if there is one, in place of any other. It's kept as of the look that
// made it, and with the speeds that its preview assumed, so that its times don't move.
pub fn App.keep_plan(edit self) {
  claim if old @preview is not :planned(_, _) { @board == old @board }

  :planned(_, pauses) = @preview else return

  var kept = @board.kept else KeptPlan { aim: none, roles: Map() }
  kept.end_pauses()
  kept.roles.retain((_, role) => role.must_resume)
  previewed = preview.starting(@outlook, @selected, @speed_if_started())
  for i, pause in pauses {
    file = @board.downloads[i].listing.file
    belief = @outlook.belief_in(i, @board.settings.capacity)
    has_part =
      pause != Pause {} or i == @selected or belief.when_kept().keeps_speed or kept.roles.has(file)
    if not has_part { continue }

    // One that's still waiting has shown nothing new of its source.
    edit role = kept.roles.get_or_insert(file, Role.new(belief))
    keeps_speed = @outlook.transfers[i].keeps_speed
    role.belief.value.note_preview(Source { limit: previewed[i].limit, keeps_speed })
    role.makes_way = pause.makes_way
    if pause.saves_data_until > 0 {
      role.saves_data_until = @outlook.moment_of(pause.saves_data_until)
    }
  }

  kept.aim = Aim {
    file: @board.downloads[@selected].listing.file,
    movie_night: @outlook.moment_of(@outlook.movie_night),
    used_up_until: if @board.allowance_left() == 0 {
      some(@outlook.moment_of(@outlook.renewal))
    } else {
      none
    },
  }

  line_speed = @outlook.line.capacity
  kept.line_speed = if line_speed < @board.settings.capacity { line_speed } else { none }
  @board.kept = kept
  @after_edit(@outlook.now)
}

pub fn App.forget_plan(edit self, now: Moment) {
  claim @board == Board { ..old @board, kept: none }

  @board.kept = none
  for edit watch in @watches { watch.running_since = none }
  @after_edit(now)
}

fn App.take_selected_out_of_plan(edit self) {
  if edit @board.kept is some(kept) { kept.leave_out(@board.downloads[@selected].listing.file) }
}

// Returns the plan as it stands after the latest look, or none if it's over.
fn follow(
  before: KeptPlan,
  state: Board,
  ahead: Outlook,
  edit watches: List<Watch>,
  last_look: Moment,
  local: Zone,
) -> KeptPlan? {
  now = ahead.now
  own = state.aimed_at()
  var kept = copy before
  if own is some(index) and edit kept.aim is some(aim) {
    aim.done_at = match ahead.diagnosis.statuses[index].completion() {
      :finished => aim.done_at else watches[index].writes.latest_time() else now
      :maybe_finished => aim.done_at
      else => none
    }
  }

  days = state.settings.calendar(local)
  var is_over = not kept.is_under_way()
  for i, download in state.downloads {
    var role = state.role_of(i) else continue
    status = ahead.diagnosis.statuses[i]
    is_done = status.completion() is :finished
    if is_done {
      role.must_resume = false
    } else if kept.pauses(role, now, ahead.is_free_now) {
      role.must_resume = true
      watches[i].running_since = none
    } else if not role.must_resume {
      // A whole pause may have come and gone while the board was closed.
      role.must_resume = role.saved_data_between(last_look, now, days)
        or (i == own and status is :stopped | :missing | :cant_look(_, :unfinished))
    } else if has_resumed(edit watches[i], now) {
      role.must_resume = false
      role.makes_way = false
    }

    role.is_saving_data = role.saves_data_after(now)
      and stands_still(ahead, watches[i], i, did_before: role.is_saving_data)

    if role.must_resume or (role.saves_data_after(now) and not is_done) { is_over = false }

    kept.roles[download.listing.file] = role
  }

  if is_over { none } else { kept }
}

// It says "paused". On opening it takes a few seconds to say so again, and the board may be closed
// by then.
fn stands_still(ahead: Outlook, watch: Watch, index: Size, did_before: Bool) -> Bool {
  reading = ahead.readings[index]
  shows_nothing_new = reading.speed is none and watch.meter.latest_growth() is none
  ahead.diagnosis.statuses[index] is :paused
    or (did_before and reading.is_paused and reading.believed() is not none and shows_nothing_new)
}

// This goes by its writes, since a speed lingers for as long after just one.
fn has_resumed(edit watch: Watch, now: Moment) -> Bool {
  growth = watch.meter.latest_growth()
  if growth is none { watch.running_since = none }
  if not watch.meter.has_just_grown() { return false }

  since = watch.running_since else growth else now
  is_long_enough = now - since >= time_to_resume
  watch.running_since = if is_long_enough { none } else { some(since) }
  is_long_enough
}
