const start = Moment.epoch()

fn file(size: Amount, inode: Int = 1) -> FileState? { FileState { size, inode } }

// Looks once a second on a line of 100 bytes a second. Returns what each later look counts.
fn counted(looks: [FileState?]) -> List<Amount> {
  var record = FileRecord.new(looks[0], start), counts = List<Amount>()
  for second in 1..looks.size {
    counts.push(record.update(looks[second], start + 1s * second, 100))
  }

  counts
}

test "only growth after the first look counts" {
  expect counted([file(500), file(600), file(600), file(650)]) == [100, 0, 50]
}

test "a file that appears later counts from its first byte" {
  expect counted([none, none, file(70)]) == [0, 70]
}

test "a file that shrinks has started again" {
  expect counted([file(500), file(40), file(140)]) == [40, 100]
}

test "a file that's replaced has started again, even if it's larger" {
  expect counted([file(50), file(80, inode: 2)]) == [80]
}

test "a file that's deleted and comes back has started again, even with the same inode" {
  expect counted([file(50), none, file(80)]) == [0, 80]
}

test "when only a tail is dropped, only the tail counts again" {
  expect counted([file(50_000), file(49_900), file(50_000)]) == [0, 100]
}

test "a large file on a drive that was unplugged doesn't count again" {
  expect counted([file(50_000), none, file(50_000, inode: 2)]) == [0, 0]
}

test "a restart while the board was closed counts in full" {
  var record = FileRecord.new(file(50_000), start)
  expect record.update(file(49_000), start + 1h, 100) == 49_000
  expect record.discarded == 50_000
}

test "a restart counts when the clock has been set back" {
  var record = FileRecord.new(file(500), start)
  expect record.update(file(40), start - 1h, 100) == 40
}

test "a file is complete once it loses its temporary name, until it changes again" {
  var record = FileRecord.new(FileState { size: 90, inode: 1, is_partial: true }, start)
  expect record.update(file(95), start + 1s, 100) == 5 and record.is_renamed
  expect record.update(none, start + 2s, 100) == 0 and record.is_renamed
  expect record.update(file(10), start + 3s, 100) == 10 and not record.is_renamed
}

type Burst = Int where 0 <= it <= 100
type Step = fetch(Burst) | delete | replace_with(Burst)

test "the count matches what a downloader really fetched" (steps: List<Step>) {
  var on_disk: FileState? = none, record = FileRecord.new(none, start), fetched = 0, count = 0
  for second, step in steps {
    match step {
      :fetch(bytes) => {
        on_disk = file((on_disk?.size else 0) + bytes, on_disk?.inode else 0)
        fetched += bytes
      }
      :delete => on_disk = none
      :replace_with(bytes) => {
        on_disk = file(bytes, second + 1)
        fetched += bytes
      }
    }

    count += record.update(on_disk, start + 1s * (second + 1), 100)
  }

  expect count == fetched
}

type Change = grows(Burst) | is_away | starts_again(Burst, keeps_inode: Bool)

test "on a disk that dates its files, the count is exact however long the board is closed" (
  changes: List<(Change, Bool)>,
) {
  var on_disk = FileState { size: 0, inode: 0, created: start }, now = start
  var record = FileRecord.new(on_disk, now), fetched = 0, count = 0
  for (change, was_closed) in changes {
    now += if was_closed { 1h } else { 1s }
    match change {
      :grows(bytes) => {
        on_disk.size += bytes
        fetched += bytes
      }
      :is_away => {}
      :starts_again(bytes, keeps_inode) => {
        inode = on_disk.inode + if keeps_inode { 0 } else { 1 }
        on_disk = FileState { size: bytes, inode, created: now }
        fetched += bytes
      }
    }

    count += record.update(if change is :is_away { none } else { on_disk }, now, 100)
    expect count == fetched
  }
}
