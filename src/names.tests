// Ann's film.mkv, in a folder that can hold a file under each of its names. The line is 10 MB/s.
import json
import zone { Zone }
import extra/term_ui as ui
import ./app { App }
import ./board { Board, Listing }
import ./files { Finding }
import ./helpers { at }
import ./household { gb, mb }
import ./progress { Sighting }
import ./view { Screen }

const final_name = "film.mkv"
const part_name = "film.mkv.part"
const chrome_name = "film.mkv.crdownload"

data DiskFile { size: Int, inode: Int, created: Moment, modified: Moment }

data Folder { now: Moment, files: Map<Text, DiskFile> = Map(), last_inode: Int = 0 }

fn Folder.new() -> Folder { Folder { now: at("2027-01-09 17:30") } }

// Adds bytes to a file, which is created if it isn't there.
fn Folder.write(edit self, name: Str, bytes: Int) {
  if not @files.has(name) {
    @last_inode += 1
    @files[name] = DiskFile { size: 0, inode: @last_inode, created: @now, modified: @now }
  }

  @files[name].size += bytes
  @files[name].modified = @now
}

fn Folder.remove(edit self, name: Str) -> DiskFile {
  @files.swap_remove(name) else panic("the test's file is there")
}

fn Folder.rename(edit self, from: Str, to: Str) { @files[to] = @remove(from) }

fn Folder.look(self, file: Str) -> Finding {
  files.look_under_names(file, (name, is_partial) => {
    found = @files.get(name) else return :missing
    sighting = Sighting { size: found.size, inode: found.inode, is_partial, created: found.created }
    :found(sighting, found.modified)
  })
}

data Home { folder: Folder, state: App }

// Lists film.mkv with what the folder holds, and with none of the allowance used.
fn Home.new(folder: Folder, expected: Int) -> Home {
  empty = Board { settings: household.plain_settings(), used_at: folder.now }
  var state = App.new(empty, Zone.new_utc(), folder.now, file => folder.look(file))
  listing = Listing { owner: "Ann", file: final_name, expected }
  state.add(listing, folder.now, file => folder.look(file)) catch e { panic("{e.reason}") }
  Home { folder, state }
}

// The board looks at the folder as it is, and a second passes.
fn Home.look(edit self, times: Int = 1) {
  for _ in 0..times {
    @state.measure(@folder.now, file => @folder.look(file))
    @folder.now += 1s
  }
}

fn Home.grow(edit self, name: Str, speed: Int, seconds: Int) {
  for _ in 0..seconds {
    @folder.write(name, speed)
    @look()
  }
}

// The board is killed after its last look, and opened again now.
fn Home.reopen(edit self) {
  saved = json.decode_saved<Board>(json.encode(@state.board)) catch e { panic("{e}") }
  @state = App.new(saved, Zone.new_utc(), @folder.now, file => @folder.look(file))
  @folder.now += 1s
}

fn Home.used(self) -> Int { @state.board.used }

// Does the screen have these words?
fn Home.says(self, words: Str) -> Bool {
  var screen = Screen.new(Zone.new_utc(), @state), session = ui.Session.new((80, 24))
  frame = session.render((edit provider) => with ui.View = edit provider {
    view.show(edit screen, @state.outlook.now, file => @folder.look(file))
  })

  frame.text().words().list().join(" ").contains(words)
}

test "a complete .part that's renamed over an empty file, or copied, is done and charged once" {
  var home = Home.new(Folder.new(), expected: 600 * mb)
  if each(true, false) { home.folder.write(final_name, 0) }
  home.grow(part_name, 10 * mb, seconds: 60)
  if each(true, false) {
    home.folder.rename(part_name, final_name)
  } else {
    home.folder.write(final_name, 600 * mb)
    home.look(times: each(0, 1))
    _ = home.folder.remove(part_name)
  }

  home.look(times: 2)
  expect home.says("100% done") and home.used() == 600 * mb
}

test "canceling a second download of a finished file charges only what that fetched" {
  var folder = Folder.new()
  folder.write(final_name, 40 * gb)
  var home = Home.new(folder, expected: each(40, 39) * gb)
  home.look(times: 60)
  for second in 0..24 {
    if second < 4 { home.folder.write(chrome_name, 10 * mb) }
    if second == 4 { _ = home.folder.remove(chrome_name) }
    home.look()
    expect home.state.outlook.diagnosis.traffic.total <= 10 * mb
    if second == 3 { expect home.says("0% 10 MB/s") }
    if second >= 7 { expect home.says("100% done") }
  }

  expect home.used() == 40 * mb and not home.says("threw away")
}

test "a retry under the final name, beside a dead .part, is shown and charged" {
  (has_empty_file, pause) = each((true, 20), (false, 6))
  var home = Home.new(Folder.new(), expected: 200 * mb)
  if has_empty_file { home.folder.write(final_name, 0) }
  home.grow(part_name, 10 * mb, seconds: 5)
  home.look(times: pause)
  for second in 0..21 {
    home.grow(final_name, 9_500_000, seconds: 1)
    if second >= 3 { expect home.says("9.5 MB/s full line") }
  }

  home.grow(final_name, 500_000, seconds: 1)
  expect home.says("100% done") and home.used() == 250 * mb
}

type Name = Int where 0 <= it <= 2
type Rate = Int where 1 <= it <= 5
type Seconds = Int where 1 <= it <= 30

const all_names = [part_name, chrome_name, final_name]

type Event =
  | fetch(Name, Rate, Seconds)
  | fetch_both(Rate, Rate)
  | delete(Name)
  | rename(Name, Name)
  | copy_to(Name, Name)
  | move_away_and_back(Name)
  | stand_still
  | reopen

// A downloader fetches these MB into the file over the last second.
fn Home.fetch(edit self, name: Str, megabytes: Int) {
  is_new = not @folder.files.has(name)
  @folder.write(name, megabytes * mb)
  if is_new { @folder.files[name].created -= 1s }
}

test "whatever happens under a download's names, the usage is just what was fetched" (
  events: [Event; 10],
) {
  var home = Home.new(Folder.new(), expected: 40 * gb), fetched = 0, grew_last: Text? = none
  home.look()
  for event in events {
    match event {
      :fetch(name, half_speed, seconds) => for _ in 0..seconds {
        home.fetch(all_names[name], 2 * half_speed)
        home.look()
        fetched += 2 * half_speed * mb
        grew_last = all_names[name]
      }
      :fetch_both(temporary, other) => {
        home.fetch(part_name, temporary)
        home.fetch(final_name, other)
        home.look()
        fetched += (temporary + other) * mb
        grew_last = none
        expect home.state.board.downloads[0].progress.last_seen?.is_partial == true
      }
      :delete(name) => _ = home.folder.files.swap_remove(all_names[name])
      :rename(from, to) => if home.folder.files.has(all_names[from]) {
        home.folder.rename(all_names[from], all_names[to])
        grew_last = none
      }
      :copy_to(from, to) => if from != to and home.folder.files.has(all_names[from]) {
        var left = home.folder.files[all_names[from]].size
        _ = home.folder.files.swap_remove(all_names[to])
        while left > 0 {
          home.folder.write(all_names[to], min(left, 40 * mb))
          home.look()
          left -= 40 * mb
        }

        grew_last = none
      }
      :move_away_and_back(name) => if home.folder.files.has(all_names[name]) {
        file = home.folder.remove(all_names[name])
        home.look()
        home.folder.files[all_names[name]] = file
      }
      :stand_still => {
        home.look(times: 5)
        if grew_last is some(name) and home.folder.files.get(name) is some(file) {
          expect home.state.board.downloads[0].progress.last_seen?.inode == file.inode
        }
      }
      :reopen => home.reopen()
    }

    home.look()
    expect home.used() == fetched
  }
}
