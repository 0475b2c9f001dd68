// The files: the map that's read, and the folder that the work is kept in.
import file_changes { Snapshot }
import io
import json
import sha256
import ./ascii_grid { HeightMap }
import ./grid { Area }
import ./heights { Level }
import ./reports { Report }
import ./sketch { Sketch }
import ./sketch_file
import ./survey { Survey }

const sketch_name = "sketch.json"

pub const unfinished_export = "This export didn't finish. Export again.\n"

pub data Failure { message: LogLine }

pub fn load_map(path: Path) -> HeightMap {
  ascii_grid.parse(io.read_text(path)) catch e {
    reason: LogLine = match e {
      io.Error(error) => "{error}"
      ascii_grid.Problem(problem) => "{problem}"
    }

    fail Failure { message: "can't read the map: {reason}" }
  }
}

// Creates the folder if need be. While the lock is held, no other run can open it.
pub fn open(folder: Path) -> io.Lock {
  {
    io.make_folders(folder)
    io.lock("{folder}/", 0s)
  } catch e {
    if e.reason is :busy { fail Failure { message: "{Conflict.another_run}" } }
    fail Failure { message: "can't use the folder: {e}" }
  }
}

// An export replaces the files in the folder, so the map can't be one of them.
pub fn check_map_is_apart(map: Path, folder: Path) {
  for report in Report.all {
    is_same = io.is_same_file(map, "{folder}/{report.file_name}") catch e {
      fail Failure { message: "can't use the folder: {e}" }
    }

    if is_same {
      fail Failure { message: "an export would overwrite the map, so choose another folder" }
    }
  }
}

// The folder can be moved, replaced or filled while a run has it locked, so each write is checked
// against this.
pub type Custody {
  // The folder that the run locked when it started. If another has taken its name, a write has to
  // lock that one too.
  locked_at_start: io.Stat,
  // A hash of each sketch that the run has read or written.
  sketches: List<[u8; 32]>,
}

pub type Conflict = another_run | another_sketch | moved

pub Conflict is Shown {
  fn text(self) -> LogLine {
    match self {
      :another_run => "another sketchpad has that folder open"
      :another_sketch => "another sketch has been put in the folder"
      :moved => "the folder was moved partway through"
    }
  }
}

pub fn load_sketch(folder: Path, map: HeightMap) -> (Sketch, Custody) {
  {
    locked_at_start = identify(folder)
    bytes = file_changes.snapshot("{folder}/{sketch_name}").bytes
      else return (Sketch {}, Custody { locked_at_start, sketches: [] })
    (sketch_file.read(bytes, map), Custody { locked_at_start, sketches: [sha256.sha256(bytes)] })
  } catch e {
    reason: LogLine = match e {
      io.Error(error) => "{error}"
      json.Error(error) => "{error}"
      sketch_file.Misfit(misfit) => "{misfit}"
    }

    fail Failure { message: "can't read {sketch_name}: {reason}" }
  }
}

fn identify(folder: Path) -> io.Stat { io.stat(folder) else fail io.error(folder, :missing) }

// The run's lock stays with its folder. One that has taken that name needs a lock of its own.
fn Custody.lock_if_replaced(self, folder: Path) -> io.Lock? {
  if identify(folder).is_same_file(@locked_at_start) { return none }
  io.lock("{folder}/", 0s) catch io.Error { reason: :busy, .. } { fail Conflict.another_run }
}

// Fails if the folder has a sketch that the run hasn't read or written.
fn Custody.check_sketch(self, folder: Path) -> Snapshot {
  seen = file_changes.snapshot("{folder}/{sketch_name}")
  if seen.bytes is some(bytes) and not @sketches.has(sha256.sha256(bytes)) {
    fail Conflict.another_sketch
  }

  seen
}

pub fn save_sketch(folder: Path, edit custody: Custody, drawn: Sketch, map: HeightMap) {
  // It writes only on the condition that the file is still missing, or still one of the run's own.
  claim never uses files except [files.read, io.lock, Snapshot.replace_if_unchanged]
  claim before Snapshot.replace_if_unchanged(expected, _, _) {
    if expected.bytes is some(bytes) { (old custody).sketches.has(sha256.sha256(bytes)) }
  }

  _lock = custody.lock_if_replaced(folder)
  seen = custody.check_sketch(folder)
  text = sketch_file.write(drawn, map)

  // This comes first, since a save that fails may still have replaced the file.
  _ = custody.sketches.push_unique(sha256.sha256(text))
  seen.replace_if_unchanged("{folder}/{sketch_name}", text)
}

// The files are replaced one at a time. Voiding them all first means that an export that stops
// partway can't leave some of its own beside some of the last one's.
pub fn export(
  folder: Path,
  custody: Custody,
  survey: Survey,
  neighborhood: Area?,
  sea_level: Level,
) {
  claim never uses files except [files.read, io.lock, io.save_with]
  claim before io.save_with(_, _, _) { Custody.check_sketch(custody, folder) returned _ }

  // All of the files have to go into one folder. That's the one that has the name now, which may
  // not be the one that the run locked at its start.
  export_folder = identify(folder)
  _lock = custody.lock_if_replaced(folder)
  _ = custody.check_sketch(folder)
  for report in Report.all {
    save_report(folder, custody, export_folder, report, unfinished_export)
  }

  for report in Report.all {
    save_report(
      folder,
      custody,
      export_folder,
      report,
      report.text(survey, neighborhood, sea_level),
    )
  }
}

// A large export takes seconds, so the folder is checked again just before each file takes its
// name.
fn save_report(folder: Path, custody: Custody, export_folder: io.Stat, report: Report, text: Str) {
  io.save_with("{folder}/{report.file_name}", add => {
    add(text)
    _ = custody.check_sketch(folder)
    if not identify(folder).is_same_file(export_folder) { fail Conflict.moved }
  })
}
