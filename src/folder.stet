// The files: the map that's read, and the folder that the work is kept in.
import io
import json
import ./ascii_grid { HeightMap }
import ./grid { Area }
import ./heights { Level }
import ./reports { Report }
import ./sketch { Sketch }
import ./sketch_file
import ./survey { Survey }

const sketch_name = "sketch.json"

pub const unfinished_export = "This export didn't finish. Export again.\n"

pub data Failure { message: LogLine }

pub fn load_map(path: Path) -> HeightMap {
  ascii_grid.parse(io.read_text(path)) catch e {
    reason: LogLine = match e {
      io.Error(error) => "{error}"
      ascii_grid.Problem(problem) => "{problem}"
    }

    fail Failure { message: "can't read the map: {reason}" }
  }
}

// Creates the folder if need be. While the lock is held, no other run can save over this one's
// work.
pub fn open(folder: Path) -> io.Lock {
  {
    io.make_folders(folder)
    io.lock("{folder}/", 0s)
  } catch e {
    if e.reason is :busy {
      fail Failure { message: "another sketchpad has that folder open" }
    }

    fail Failure { message: "can't use the folder: {e}" }
  }
}

// An export replaces the files in the folder, so the map can't be one of them.
pub fn check_map_is_apart(map: Path, folder: Path) {
  for report in Report.all {
    is_same = io.is_same_file(map, "{folder}/{report.file_name}") catch e {
      fail Failure { message: "can't use the folder: {e}" }
    }

    if is_same {
      fail Failure { message: "an export would overwrite the map, so choose another folder" }
    }
  }
}

pub fn load_sketch(folder: Path, map: HeightMap) -> Sketch {
  sketch_file.read(io.read("{folder}/{sketch_name}"), map) catch e {
    reason: LogLine = match e {
      io.Error(error) if error.reason is :missing => return Sketch {}
      io.Error(error) => "{error}"
      json.Error(error) => "{error}"
      sketch_file.Misfit(misfit) => "{misfit}"
    }

    fail Failure { message: "can't read {sketch_name}: {reason}" }
  }
}

pub fn save_sketch(folder: Path, drawn: Sketch, map: HeightMap) {
  io.save("{folder}/{sketch_name}", sketch_file.write(drawn, map))
}

// The files are replaced one at a time. Voiding them all first means that an export that stops
// partway can't leave some of its own beside some of the last one's.
pub fn export(folder: Path, survey: Survey, neighborhood: Area?, sea_level: Level) {
  for report in Report.all { io.save("{folder}/{report.file_name}", unfinished_export) }
  for report in Report.all {
    io.save("{folder}/{report.file_name}", report.text(survey, neighborhood, sea_level))
  }
}
