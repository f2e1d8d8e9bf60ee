// Looks at the files in the downloads folder. It never reads or changes them.
import io
import system { FileTime }
import unix { FileInfo }
import ./file_record { FileState, FoundFile }
import ./units

// Browsers add one of these to a file's name until it's complete.
const partial_endings = [".part", ".crdownload", ".partial"]

// No file can have a longer name, and asking about one is an error.
const longest_name = 255

pub type Finding =
  // It has what's under each of the download's names, the temporary ones first.
  | found(List<FoundFile>)
  | missing
  | unreadable(Text)
  // An earlier download in the list, at `first`, is the same file under another name.
  | repeated(List<FoundFile>, first: Size)

// The sizes may differ, since the file can grow between the two looks. The inode alone won't do,
// since each drive numbers its own.
pub fn is_same_file(first: Finding, second: Finding) -> Bool {
  first is :found(some_files) and second is :found(other_files) and some_files.any(one => {
    other_files.any(
      other => one.state.inode == other.state.inode and one.state.created == other.state.created
    )
  })
}

// Looks at each download in turn.
pub fn look_at_all(count: Size, look_at_one: fn(Size) -> Finding) -> List<Finding> {
  claim result.size == count and are_different_files(result)

  var findings = List<Finding>()
  for index in 0..count {
    finding = look_at_one(index)
    if finding is :found(found)
        and findings.find_where(earlier => is_same_file(earlier, finding)) is some(first) {
      findings.push(:repeated(found, first))
    } else {
      findings.push(finding)
    }
  }

  findings
}

// No file is found under two names.
pub spec fn are_different_files(findings: [Finding]) -> Bool {
  every later in 0..findings.size {
    every earlier in 0..later { not is_same_file(findings[earlier], findings[later]) }
  }
}

// Returns the name that the file will have when it's complete.
pub fn final_name(file: Str) -> Str {
  for ending in partial_endings {
    if file.strip_suffix(ending) is some(name) { return name }
  }

  file
}

pub fn look(folder: Path, file: Str) -> Finding {
  look_under_names(file, (name, is_partial) => look_at(folder, name, is_partial))
}

// The temporary names come first, which finds a file that's renamed in the middle of the look.
pub fn look_under_names(file: Str, look_at_name: fn(Str, Bool) -> Finding) -> Finding {
  name = file.cut_last('/').1 else file
  var findings = List<Finding>()
  for ending in partial_endings {
    if name.size + ending.size > longest_name { continue }
    findings.push(look_at_name("{file}{ending}", true))
  }

  findings.push(look_at_name(file, false))
  together(findings)
}

// A file that's under two of the names, through a link or a rename, is found once.
fn together(findings: [Finding]) -> Finding {
  first = findings.first_where(finding => finding is not :missing) else return :missing
  if first is not :found(_) { return first }

  var all = List<FoundFile>()
  for finding in findings {
    if finding is :found([seen])
        and not all.any(earlier => earlier.state.inode == seen.state.inode) {
      all.push(seen)
    }
  }

  :found(all)
}

fn look_at(folder: Path, name: Str, is_partial: Bool) -> Finding {
  path = folder.inside(name) else return :unreadable("it isn't a path inside the downloads folder")
  found = io.stat(path) catch e { return :unreadable("{e}") }
  stat = found else return :missing
  if stat.kind is not :file { return :unreadable("it isn't an ordinary file") }
  size = units.Amount.of(stat.size) else return :unreadable("it's larger than 1,000 TB")
  state = FileState { size, inode: stat.inode, is_partial, created: creation_time(path, stat) }
  :found([FoundFile { state, modified: stat.modified.moment() }])
}

// Only an open file has one. A file that can't be opened can still be measured, as on a disk that
// keeps no such dates.
fn creation_time(path: Path, seen: io.Stat) -> Moment? {
  file = io.open(path) catch _ { return none }
  opened = file.stat() catch _ { return none }
  if not opened.is_same_file(seen) { return none }
  :ok(identity) = FileInfo.id_of(file.handle) else return none
  FileTime.from_nanos(try identity.created).moment()
}
