// The files: the map that's read, and the folder that the work is kept in.
import io
import json
import ./ascii_grid { HeightMap }
import ./sketch { Sketch }
import ./sketch_file

const sketch_name = "sketch.json"

pub data Failure { message: LogLine }

pub fn load_map(path: Path) -> HeightMap {
  ascii_grid.parse(io.read_text(path)) catch e {
    reason: LogLine = match e {
      io.Error(error) => "{error}"
      ascii_grid.Problem(problem) => "{problem}"
    }

    fail Failure { message: "can't read the map: {reason}" }
  }
}

// Creates the folder if need be. While the lock is held, no other run can save over this one's
// work.
pub fn open(folder: Path) -> io.Lock {
  {
    io.make_folders(folder)
    io.lock("{folder}/", 0s)
  } catch e {
    if e.reason is :busy {
      fail Failure { message: "another sketchpad has that folder open" }
    }

    fail Failure { message: "can't use the folder: {e}" }
  }
}

pub fn load_sketch(folder: Path, map: HeightMap) -> Sketch {
  sketch_file.read(io.read("{folder}/{sketch_name}"), map) catch e {
    reason: LogLine = match e {
      io.Error(error) if error.reason is :missing => return Sketch {}
      io.Error(error) => "{error}"
      json.Error(error) => "{error}"
      sketch_file.Misfit(misfit) => "{misfit}"
    }

    fail Failure { message: "can't read {sketch_name}: {reason}" }
  }
}

pub fn save_sketch(folder: Path, drawn: Sketch, map: HeightMap) {
  io.save("{folder}/{sketch_name}", sketch_file.write(drawn, map))
}
