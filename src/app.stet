// The open board, and what people can do to it. There are no ports here, so the caller says what
// time it is and how to look at a file.
import zone { Zone }
import ./board { Board, Download, Listing, Settings }
import ./charging
import ./counting { Tally }
import ./file_record { FileRecord }
import ./files { Finding }
import ./forecast { Forecast }
import ./kept_plan { Aim, KeptPlan, Role }
import ./meter { Meter }
import ./outlook { Outlook }
import ./plan { Pause }
import ./positions
import ./preview { Preview }
import ./sharing { Source }
import ./time_text
import ./units { Speed }
import ./verdict { Verdict }
import ./watch { Watch }
import ./writes { Writes }

part clearing, keeping

pub type App {
  pub readonly zone: Zone,
  pub readonly board: Board,
  // There's one for each download.
  pub readonly watches: List<Watch>,
  // The meters of done downloads that have left the list, and of files that a row has left. The
  // others' speeds are averages over the seconds in which these still ran, so the line's speed has
  // to count them for as long.
  departed: List<Meter> = [],
  pub readonly outlook: Outlook,
  // How the kept plan is going.
  pub readonly verdict: Verdict? = none,
  // This is 0 if nothing is listed.
  pub readonly selected: Size = 0,
  pub readonly preview: Preview = :nothing,
  pub readonly charts_preview: Bool = false,
  // How often the list, the settings or the kept plan have changed.
  pub readonly edits: Size = 0,
}
  // Listing, editing or dropping a download, or trying a pause, leaves the month's usage alone.
  claim every method except [measure, change_settings] {
    @board.used == old @board.used and @board.used_at == old @board.used_at
  }

  // The screen never shows a forecast, a verdict or a preview that was made for an earlier list or
  // selection.
  claim every pub method {
    if (old self).is_up_to_date() { @is_up_to_date() }
  }

spec fn App.is_up_to_date(self) -> Bool {
  @watches.size == @board.downloads.size
    and @selected < max(@watches.size, 1)
    and @outlook.describes(@board)
    and @preview.is_honest(@outlook, @selected)
    and @predicts_only_what_it_sees()
    and if @verdict is some(:on_track(ready)) {
      any played: Forecast { verdict.bears_out(played, ready, @board, @outlook, @zone) }
    }
}

// A download says "can't look" just if the board can't. One that it can't look at or can't measure
// isn't in the forecast, and selecting it brings no plan or verdict.
spec fn App.predicts_only_what_it_sees(self) -> Bool {
  @outlook.says_where_it_cant_look(@watches) and every i, status in @outlook.diagnosis.statuses {
    if status is :cant_look(_, _) | :being_filled {
      not status.is_in_forecast() and (i != @selected or @preview is :nothing | :tried(_, _))
    }
  }
}

pub data Unlistable { reason: Text }

pub fn App.new(take state: Board, take local: Zone, now: Moment, look: fn(Str) -> Finding) -> App {
  claim result.is_up_to_date()

  // Opening a saved board counts what arrived while it was closed, like any other look.
  claim charging.has_looked(old state, result.board, result.zone, now)

  watches = List.filled(state.downloads.size, Watch {})
  var app = App {
    outlook: Outlook.new(state, watches, [], local, now),
    zone: local,
    board: state,
    watches,
  }

  app.measure(now, look)
  app
}

// Looks at every file, and makes a new forecast.
pub fn App.measure(edit self, now: Moment, look: fn(Str) -> Finding) {
  claim charging.has_looked(old @board, @board, @zone, now)

  findings = files.look_at_all(@board.downloads.size, i => look(@board.downloads[i].listing.file))
  before = copy @board
  tallies = charging.charge_look(edit @board, findings, @zone, now)
  spec counted = @board
  for i, finding in findings {
    @watch(i, finding, tallies[i], before.downloads[i].followed, now)
  }

  for edit gone in @departed { gone.record(now, 0, now) }
  @departed.retain(gone => gone.final_speed() != 0)
  @predict(before.used_at, now)
  prove charging.has_counted(old @board, @board, findings, tallies, @zone, now)
}

// Measures a download by what a look counted. `before` is the file that its row followed until
// then.
fn App.watch(
  edit self,
  index: Size,
  finding: Finding,
  counted: Tally?,
  before: FileRecord,
  now: Moment,
) {
  problem: Text? = match finding {
    :found(_) | :missing => none
    :unreadable(reason) => reason
    :repeated(_, first) => @already_listed(first)
  }

  edit watch = @watches[index]
  watch.problem = problem
  if finding is :repeated(_, _) { watch.writes = Writes.new() }
  tally = counted else return watch.measure_afresh()
  if tally.is_switched {
    // Unless the new file has taken over the old one's part of the line, that still has to count.
    if tally.own == 0 { @departed.push(watch.meter) }
    watch.measure_afresh()
  }

  if tally.followed is some(seen) { watch.writes.record(before, seen, now) }
  watch.meter.record(now, tally.own, tally.followed?.modified else now)
  watch.beside.record(now, tally.beside, now)
}

// `used` replaces the board's own count, which misses whatever else the family does online.
pub fn App.change_settings(edit self, settings: Settings, used: Size?, now: Moment) {
  claim @board.used == (used else charging.used_this_month(old @board, @zone, now))
  claim @board.settings == settings and @board.downloads == old @board.downloads

  // A new renewal day that has already passed this month doesn't clear the count at the next look.
  claim @board.used_at >= now

  charging.advance(edit @board, @zone, now)
  @board.settings = settings
  if used is some(bytes) {
    @board.used = bytes
    @board.used_at = now
  }

  @after_edit(now)
}

pub fn App.select(edit self, index: Size) {
  require index < @watches.size or index == 0

  @selected = index
  @update_preview()
}

pub fn App.toggle_chart(edit self) { @charts_preview = not @charts_preview }

pub fn App.is_trying_pauses(self) -> Bool { @watches.any(watch => watch.is_tried_paused) }

pub fn App.toggle_pause(edit self) {
  @watches[@selected].is_tried_paused = not @watches[@selected].is_tried_paused
  @update_preview()
}

pub fn App.clear_pauses(edit self) {
  for edit watch in @watches { watch.is_tried_paused = false }
  @update_preview()
}

pub fn App.add(edit self, listing: Listing, now: Moment, look: fn(Str) -> Finding) {
  claim (old @board.downloads).is_prefix_of(@board.downloads)

  @board.downloads.push(@first_look(listing, now, look))
  @watches.push(Watch {})
  @selected = @watches.size - 1
  @after_edit(now)
}

// The download keeps its progress unless it's given another file.
pub fn App.change_selected(edit self, listing: Listing, now: Moment, look: fn(Str) -> Finding) {
  claim @board.downloads.size == old @board.downloads.size
  claim every i, before in old @board.downloads {
    if i != @selected or before.listing.file == listing.file {
      @board.downloads[i].every_record() == before.every_record()
        and @board.downloads[i].knows_all_its_files() == before.knows_all_its_files()
    }
  }

  if listing.file != @board.downloads[@selected].listing.file {
    download = @first_look(listing, now, look)
    @take_selected_out_of_plan()
    @keep_meter_if_done(@selected)
    @board.downloads[@selected] = download
    @watches[@selected] = Watch {}
  }

  @board.downloads[@selected].listing = listing
  @after_edit(now)
}

// What it has fetched still counts against the allowance.
pub fn App.remove_selected(edit self, now: Moment) {
  claim @board.used == old @board.used
  claim @board.downloads == (old @board.downloads).without(old @selected)

  @take_selected_out_of_plan()
  @keep_meter_if_done(@selected)
  @board.downloads.remove(@selected)
  @watches.remove(@selected)
  if @selected > 0 and @selected == @watches.size { @selected -= 1 }
  @after_edit(now)
}

// Call this as a download leaves the list.
fn App.keep_meter_if_done(edit self, index: Size) {
  if @is_done(index) { @departed.push(@watches[index].meter) }
}

// A file that was listed twice would be counted twice. It can have a second name through a link, or
// on a disk that ignores case. Inodes are reused, so the other files are looked at afresh.
fn App.first_look(self, listing: Listing, now: Moment, look: fn(Str) -> Finding) -> Download {
  finding = look(listing.file)
  for index, other in @board.downloads {
    if other.listing.file == listing.file or files.is_same_file(finding, look(other.listing.file)) {
      fail Unlistable { reason: @already_listed(index) }
    }
  }

  match finding {
    :found(found) | :repeated(found, _) => counting.first_look(listing, found, now)
    :missing => counting.first_look(listing, [], now)
    :unreadable(reason) => fail Unlistable { reason }
  }
}

fn App.already_listed(self, index: Size) -> Text {
  "it's already there as {@board.downloads[index].listing.owner}'s"
}

// Each download's position in the list.
pub fn App.rows(self) -> List<Size> {
  claim result == range_list(0, @watches.size)

  positions.below(@watches.size)
}

// Names a download, as in "Ann's film.mkv".
pub fn App.title(self, index: Size) -> Text {
  listing = @board.downloads[index].listing
  "{listing.owner}'s {listing.file_name()}"
}

// Puts a time from the forecast into words.
pub fn App.when(self, seconds: Int) -> Text { time_text.when(@zone, @outlook.now, seconds) }

fn App.after_edit(edit self, now: Moment) {
  @edits += 1
  @predict(now, now)
}

fn App.predict(edit self, last_look: Moment, now: Moment) {
  @outlook = Outlook.new(@board, @watches, @departed, @zone, now)

  // What the outlook shows of the downloads can move the plan on, which changes the forecast.
  if @board.kept is some(before) {
    after = follow(before, @board, @outlook, edit @watches, last_look, @zone)
    if after != before {
      @board.kept = after
      @edits += 1
      @outlook = Outlook.new(@board, @watches, @departed, @zone, now)
    }
  }

  @verdict = verdict.judge(@board, @outlook, @zone)
  @update_preview()
}

fn App.speed_if_started(self) -> Speed {
  @board.downloads[@selected].listing.limit else @board.settings.capacity
}

fn App.update_preview(edit self) {
  @preview = if @is_trying_pauses() {
    preview.with_paused(@outlook, @watches.map(watch => watch.is_tried_paused))
  } else if @selected < @watches.size
      and @outlook.diagnosis.statuses[@selected] is not :cant_look(_, _) | :being_filled {
    preview.for_movie_night(@outlook, @selected, @speed_if_started())
  } else {
    :nothing
  }
}
