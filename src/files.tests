import system { FakeDisk }

with Fs, Disk, FileInfo, FileControl = FakeDisk.new()

test "a file is found under its own name or a temporary one" {
  Fs.files["in/ann/film.mkv"] = []
  expect look("in", "ann/film.mkv")
    is :found([FoundFile { state: FileState { size: 0, is_partial: false, .. }, .. }])
  Fs.files["in/ann/film.mkv{each(".part", ".crdownload", ".partial")}"] = [1, 2, 3]
  :found(both) = look("in", "ann/film.mkv") else panic("they're there")
  expect both.map(seen => (seen.state.size, seen.state.is_partial)) == [(3, true), (0, false)]
  expect look("in", "ann/other.mkv") is :missing
}

test "a folder, or a path that leaves the downloads folder, isn't a download" {
  Fs.files["in/ann/film.mkv"] = []
  Fs.files["secret"] = []
  expect look("in", each("ann", "../secret", "/secret")) is :unreadable(_)
}

test "a file that can't be looked at isn't taken for a missing one" {
  Fs.files["in/film.mkv"] = []
  Fs.denied = ["in/film.mkv"]
  expect look("in", "film.mkv") is :unreadable(_)
}

test "a file with the longest name is found, though a temporary name would be too long" {
  name = "x".repeat(255)
  Fs.files["in/{name}"] = []
  expect look("in", name) is :found(_)
}

test "a temporary name is listed as the final one" {
  expect final_name("film.mkv.part") == "film.mkv" and final_name("film.mkv") == "film.mkv"
}

test "a file that's under two of its names is found once" {
  seen = FoundFile { state: FileState { size: 5, inode: 1 }, modified: Moment.epoch() }
  expect look_under_names("film.mkv", (_, _) => :found([seen])) == :found([seen])
}
