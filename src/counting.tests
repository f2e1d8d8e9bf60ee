// Ann's film.mkv, in a folder that can hold a file under each of its names. The line is 10 MB/s.
import zone { Zone }
import extra/term_ui as ui
import ./app { App }
import ./board { Board, Listing }
import ./file_record { FileState }
import ./files { Finding }
import ./helpers { at }
import ./household { gb, mb }
import ./view { Screen }

const final_name = "film.mkv"
const part_name = "film.mkv.part"
const chrome_name = "film.mkv.crdownload"

data DiskFile { size: Int, inode: Int, created: Moment, modified: Moment }

data Folder { now: Moment, files: Map<Text, DiskFile> = Map(), last_inode: Int = 0 }

fn Folder.new() -> Folder { Folder { now: at("2027-01-09 17:30") } }

// Adds bytes to a file, which is created if it isn't there.
fn Folder.write(edit self, name: Str, bytes: Int) {
  if not @files.has(name) {
    @last_inode += 1
    @files[name] = DiskFile { size: 0, inode: @last_inode, created: @now, modified: @now }
  }

  @files[name].size += bytes
  @files[name].modified = @now
}

fn Folder.remove(edit self, name: Str) -> DiskFile {
  @files.swap_remove(name) else panic("the test's file is there")
}

fn Folder.rename(edit self, from: Str, to: Str) { @files[to] = @remove(from) }

fn Folder.look(self, file: Str) -> Finding {
  files.look_under_names(file, (name, is_partial) => {
    found = @files.get(name) else return :missing
    state = FileState { size: found.size, inode: found.inode, is_partial, created: found.created }

    household.one_file(state, found.modified)
  })
}

data Home { folder: Folder, state: App }

// Lists film.mkv with what the folder holds, and with none of the allowance used.
fn Home.new(folder: Folder, expected: Int) -> Home {
  empty = Board { settings: household.plain_settings(), used_at: folder.now }
  var state = App.new(empty, Zone.new_utc(), folder.now, file => folder.look(file))
  listing = Listing { owner: "Ann", file: final_name, expected }
  state.add(listing, folder.now, file => folder.look(file)) catch e { panic("{e.reason}") }
  Home { folder, state }
}

// The board looks at the folder as it is, and a second passes.
fn Home.look(edit self, times: Int = 1) {
  for _ in 0..times {
    @state.measure(@folder.now, file => @folder.look(file))
    @folder.now += 1s
  }
}

fn Home.grow(edit self, name: Str, speed: Int, seconds: Int) {
  for _ in 0..seconds {
    @folder.write(name, speed)
    @look()
  }
}

// The board is killed after its last look, and opened again now.
fn Home.reopen(edit self) {
  @state = household.reopened(@state, @folder.now, file => @folder.look(file))
  @folder.now += 1s
}

fn Home.used(self) -> Int { @state.board.used }

// The inode of the file that the row follows.
fn Home.followed(self) -> Int? { @state.board.downloads[0].followed.last_seen?.inode }

// Does the screen have these words?
fn Home.says(self, words: Str) -> Bool {
  var screen = Screen.new(Zone.new_utc(), @state), session = ui.Session.new((80, 24))
  frame = session.render((edit provider) => with ui.View = edit provider {
    view.show(edit screen, @state.outlook.now, file => @folder.look(file))
  })

  frame.text().words().list().join(" ").contains(words)
}

test "a complete .part that's renamed over an empty file, or copied, is done and charged once" {
  var home = Home.new(Folder.new(), expected: 600 * mb)
  if each(true, false) { home.folder.write(final_name, 0) }
  home.grow(part_name, 10 * mb, seconds: 60)
  if each(true, false) {
    home.folder.rename(part_name, final_name)
  } else {
    home.folder.write(final_name, 600 * mb)
    home.look(times: each(0, 1))
    _ = home.folder.remove(part_name)
  }

  home.look(times: 2)
  expect home.says("100% done") and home.used() == 600 * mb
}

test "canceling a second download of a finished file charges only what that fetched" {
  var folder = Folder.new()
  folder.write(final_name, 40 * gb)
  var home = Home.new(folder, expected: each(40, 39) * gb)
  home.look(times: 60)
  for second in 0..24 {
    if second < 4 { home.folder.write(chrome_name, 10 * mb) }
    if second == 4 { _ = home.folder.remove(chrome_name) }
    home.look()
    expect home.state.outlook.diagnosis.traffic.total <= 10 * mb
    if second == 3 { expect home.says("0% 10 MB/s") }
    if second >= 7 { expect home.says("100% done") }
  }

  expect home.used() == 40 * mb and not home.says("threw away")
}

test "a retry under the final name, beside a dead .part, is shown and charged" {
  (has_empty_file, pause) = each((true, 20), (false, 6))
  var home = Home.new(Folder.new(), expected: 200 * mb)
  if has_empty_file { home.folder.write(final_name, 0) }
  home.grow(part_name, 10 * mb, seconds: 5)
  home.look(times: pause)
  for second in 0..21 {
    home.grow(final_name, 9_500_000, seconds: 1)
    if second >= 3 { expect home.says("9.5 MB/s full line") }
  }

  home.grow(final_name, 500_000, seconds: 1)
  expect home.says("100% done") and home.used() == 250 * mb
}

type Name = Int where 0 <= it <= 2
type Rate = Int where 1 <= it <= 5
type Seconds = Int where 1 <= it <= 30

const all_names = [part_name, chrome_name, final_name]

type Event =
  | fetch(Name, Rate, Seconds)
  | fetch_both(Rate, Rate)
  | delete(Name)
  | rename(Name, Name)
  | copy_to(Name, Name)
  | move_away_and_back(Name)
  | stand_still
  | reopen

// A downloader fetches these MB into the file over the last second.
fn Home.fetch(edit self, name: Str, megabytes: Int) {
  is_new = not @folder.files.has(name)
  @folder.write(name, megabytes * mb)
  if is_new { @folder.files[name].created -= 1s }
}

test "whatever happens under a download's names, the usage is just what was fetched" (
  events: [Event; 10],
) {
  var home = Home.new(Folder.new(), expected: 40 * gb), fetched = 0, grew_last: Text? = none
  home.look()
  for event in events {
    match event {
      :fetch(name, half_speed, seconds) => for _ in 0..seconds {
        home.fetch(all_names[name], 2 * half_speed)
        home.look()
        fetched += 2 * half_speed * mb
        grew_last = all_names[name]
      }
      :fetch_both(temporary, other) => {
        home.fetch(part_name, temporary)
        home.fetch(final_name, other)
        home.look()
        fetched += (temporary + other) * mb
        grew_last = none
        expect home.state.board.downloads[0].followed.last_seen?.is_partial == true
      }
      :delete(name) => _ = home.folder.files.swap_remove(all_names[name])
      :rename(from, to) => if home.folder.files.has(all_names[from]) {
        home.folder.rename(all_names[from], all_names[to])
        grew_last = none
      }
      :copy_to(from, to) => if from != to and home.folder.files.has(all_names[from]) {
        var left = home.folder.files[all_names[from]].size
        _ = home.folder.files.swap_remove(all_names[to])
        while left > 0 {
          home.folder.write(all_names[to], min(left, 40 * mb))
          home.look()
          left -= 40 * mb
        }

        grew_last = none
      }
      :move_away_and_back(name) => if home.folder.files.has(all_names[name]) {
        file = home.folder.remove(all_names[name])
        home.look()
        home.folder.files[all_names[name]] = file
      }
      :stand_still => {
        home.look(times: 5)
        if grew_last is some(name) and home.folder.files.get(name) is some(file) {
          expect home.followed() == file.inode
        }
      }
      :reopen => home.reopen()
    }

    home.look()
    expect home.used() == fetched
  }
}

// Each attempt uses one of the names, and leaves its file behind.
data Attempt { name: Name, has_server_date: Bool, keeps_empty_final: Bool }

test "whatever earlier attempts left behind, the latest is the download" (attempts: List<Attempt>) {
  var folder = Folder.new()
  for attempt in attempts {
    name = all_names[attempt.name]
    _ = folder.files.swap_remove(name)
    folder.write(name, 5)
    folder.files[name].modified = if attempt.has_server_date {
      Moment.epoch()
    } else {
      folder.now + 5m
    }

    if attempt.keeps_empty_final and name != final_name {
      folder.now += 1m
      _ = folder.files.swap_remove(final_name)
      folder.write(final_name, 0)
    }

    folder.now += 1h
    expect Home.new(folder, expected: 1 * gb).followed() == folder.files[name].inode
  }
}

test "a temporary file isn't given up while it grows, or while it's copied to its final name" {
  var home = Home.new(Folder.new(), expected: 1 * gb)
  home.grow(part_name, 10 * mb, seconds: 60)
  is_copied = each(true, false)
  for second in 0..10 {
    if not is_copied and second % 3 == 0 { home.folder.write(part_name, 6 * mb) }
    home.grow(final_name, if is_copied { 50 * mb } else { 5 * mb }, seconds: 1)
    expect home.followed() == home.folder.files[part_name].inode
  }
}

test "while two files grow, the row has the temporary one's speed, and the line has both" {
  var home = Home.new(Folder.new(), expected: 1 * gb)
  for _ in 0..20 {
    home.folder.write(part_name, 2 * mb)
    home.grow(final_name, 3 * mb, seconds: 1)
  }

  expect home.says("4% 2 MB/s slow source") and home.says("5 MB/s of 10 MB/s")
}

test "a deleted attempt was thrown away once another has followed it, unless that's its copy" {
  var home = Home.new(Folder.new(), expected: 1 * gb)
  home.grow(part_name, 10 * mb, seconds: 5)
  is_copied = each(true, false)
  if is_copied { home.folder.write(final_name, 50 * mb) }
  _ = home.folder.remove(part_name)
  home.look()
  home.grow(final_name, 10 * mb, seconds: 2)
  expect home.used() == 70 * mb and home.says("threw away 50 MB") == not is_copied
}

test "a file that was done below its expected size is done again after a canceled download" {
  var home = Home.new(Folder.new(), expected: 1 * gb)
  home.grow(part_name, 10 * mb, seconds: 5)
  home.folder.rename(part_name, final_name)
  home.look(times: 20)
  home.grow(part_name, 10 * mb, seconds: 4)
  _ = home.folder.remove(part_name)
  home.reopen()
  expect home.says("100% done") and home.used() == 90 * mb
}

test "a .part that's completed and copied while the board is closed is charged once" {
  var home = Home.new(Folder.new(), expected: 600 * mb)
  home.grow(part_name, 10 * mb, seconds: 30)
  home.folder.now += 1h
  home.folder.write(part_name, 300 * mb)
  home.folder.write(final_name, 600 * mb)
  if each(true, false) { _ = home.folder.remove(part_name) }
  home.folder.now += 1h
  home.reopen()
  expect home.says("100% done") and home.used() == 600 * mb
}

test "a retry that's fetched while the board is closed is charged" {
  var home = Home.new(Folder.new(), expected: 200 * mb)
  home.grow(part_name, 10 * mb, seconds: 5)
  home.folder.write(final_name, 0)
  home.folder.now += 1m
  home.folder.write(final_name, 200 * mb)
  home.folder.now += 1h
  home.reopen()
  expect home.says("100% done") and home.used() == 250 * mb
}

test "a retry is followed after the clock has been set back" {
  var home = Home.new(Folder.new(), expected: 1 * gb)
  home.grow(part_name, 10 * mb, seconds: 5)
  home.look(times: 10)
  home.folder.now -= 1h
  home.grow(final_name, 10 * mb, seconds: 2)
  expect home.followed() == home.folder.files[final_name].inode and home.used() == 70 * mb
}

test "a board that an earlier version saved doesn't take a leftover file for a new one" {
  var folder = Folder.new()
  folder.write(final_name, 40 * gb)
  folder.now += 1h
  folder.write(part_name, 50 * mb)
  var home = Home.new(folder, expected: 40 * gb), saved = home.state.board
  board.forget_other_files(edit saved.downloads[0])
  saved.downloads[0].followed.grew_at = none
  home.folder.now += 1h
  home.state = App.new(saved, Zone.new_utc(), home.folder.now, file => home.folder.look(file))
  expect home.used() == 0 and home.says("50 MB of 40 GB")
}
