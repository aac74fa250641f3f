// The folder that holds one incident: its log, and the boat's settings as they apply to it.
import io
import json
import ./boat { Boat }
import ./incident { Incident }
import ./log { Log }
import ./phrases

pub data Failure { message: LogLine }

// Keeps a second editor out, whose saves would overwrite the first one's lines.
pub fn claim_for_editing(folder: Path) -> io.Lock {
  io.make_folders(folder)
  io.lock("{folder}/", 0s) catch io.Error { reason: :busy, .. } {
    fail Failure { message: "that log is already open in another window" }
  }
}

// Starts a log if there's none, and saves it at once, so that a bad folder is found out before
// anything is typed. The settings are copied in, so that a restart needs only the folder's name.
pub fn open(folder: Path, boat_file: Path?) -> Incident {
  saved = load_log(folder)
  own_file: Path = "{folder}/boat.json"
  is_first_boat = not io.exists(own_file)
  boat = if boat_file is some(given) { load_new_boat(given) } else { load_own_boat(folder) }

  // The report depends on this one setting. Settings that can't be read may have had another.
  if boat_file is not none {
    keeps_limit = (load_own_boat(folder).check_minutes == boat.check_minutes) catch _ { false }
    if not keeps_limit { discard_report(folder) }
  }

  if is_first_boat or boat_file is not none { io.save(own_file, boat.to_json()) }

  // The last editor may have been killed before its save was durable.
  if saved is none { save_log(folder, Log()) } else { io.sync(folder) }
  Incident(boat, saved else Log())
}

pub fn load_own_boat(folder: Path) -> Boat {
  load_boat("{folder}/boat.json") catch io.Error { reason: :missing, .. } { Boat {} }
}

fn load_boat(file: Path) -> Boat {
  source = io.read(file)
  Boat.from_json(source) catch e {
    fail Failure { message: "{file.display()} can't be used: {e}" }
  }
}

// An incident's own settings aren't checked like this, since it has to open with what it has.
fn load_new_boat(file: Path) -> Boat {
  boat = load_boat(file)
  if phrases.find_unusable(boat) is some(phrase) {
    fail Failure { message: "{file.display()} can't be used: the phrase {phrase} can never count" }
  }

  boat
}

pub fn load_log(folder: Path) -> Log? {
  source = io.read("{folder}/log.json") catch io.Error { reason: :missing, .. } { return none }
  json.decode_saved<Log>(source) catch e {
    fail Failure { message: "log.json is damaged, and has been left as it is: {e}" }
  }
}

pub fn save_log(folder: Path, log: Log) {
  claim if succeeds {
    any io.save(_, bytes, durable) returned _ { durable and bytes == json.encode(log).bytes }
  }

  io.save("{folder}/log.json", json.encode(log))
}

// Call this before a change is saved, so that a crash can't leave a report that's out of date.
pub fn discard_report(folder: Path) {
  file: Path = "{folder}/report.txt"
  if io.exists(file) { io.remove(file) }
}

// Returns where it was saved.
pub fn save_report(folder: Path, report: Str) -> Path {
  file: Path = "{folder}/report.txt"
  io.save(file, report)
  file
}
