import system { FakeDisk }

with Fs, Disk, FileInfo, FileControl = FakeDisk.new()

test "a file is found under its own name or a temporary one" {
  Fs.files["in/ann/film.mkv"] = []
  expect look("in", "ann/film.mkv") is :found(Sighting { size: 0, is_partial: false, .. }, _)
  Fs.files["in/ann/film.mkv{each(".part", ".crdownload", ".partial")}"] = [1, 2, 3]
  expect look("in", "ann/film.mkv") is :found(Sighting { size: 3, is_partial: true, .. }, _)
  expect look("in", "ann/other.mkv") is :missing
}

test "a folder, or a path that leaves the downloads folder, isn't a download" {
  Fs.files["in/ann/film.mkv"] = []
  Fs.files["secret"] = []
  expect look("in", each("ann", "../secret", "/secret")) is :unreadable(_)
}

test "a file that can't be looked at isn't taken for a missing one" {
  Fs.files["in/film.mkv"] = []
  Fs.denied = ["in/film.mkv"]
  expect look("in", "film.mkv") is :unreadable(_)
}

test "a file with the longest name is found, though a temporary name would be too long" {
  name = "x".repeat(255)
  Fs.files["in/{name}"] = []
  expect look("in", name) is :found(_, _)
}

test "a temporary name is listed as the final one" {
  expect final_name("film.mkv.part") == "film.mkv" and final_name("film.mkv") == "film.mkv"
}

// Each attempt uses one of the four names, and leaves its file behind.
type Name = Int where 0 <= it <= 3
data Attempt { name: Name, has_server_date: Bool, keeps_empty_final: Bool }

test "whatever earlier attempts left behind, the latest is the download" (attempts: List<Attempt>) {
  var findings = List.filled(4, Finding.missing), now = Moment.epoch() + 1h
  for number, attempt in attempts {
    now += 1h
    file = Sighting { size: 5, inode: number, is_partial: attempt.name < 3, created: now }
    latest = Finding.found(file, if attempt.has_server_date { Moment.epoch() } else { now + 5m })
    if attempt.keeps_empty_final {
      findings[3] = :found(Sighting { size: 0, inode: -1, created: now + 1m }, now + 1m)
    }

    findings[attempt.name] = latest
    expect choose(findings) == latest
  }
}

test "a temporary file isn't given up while it grows, or while it's copied to its final name" {
  start = Moment.epoch()
  file = Sighting { size: 5, inode: 1, is_partial: true, created: start }
  partial = Finding.found(file, start + each(59s, 70s))
  final = Finding.found(Sighting { size: 9, inode: 2, created: start + 60s }, start + 90s)
  expect choose([partial, final]) == partial
}
