// The folder that holds one incident: its log, and the boat's settings as they apply to it.
import io
import json
import ./boat { Boat }
import ./incident { Incident }
import ./log { Log }
import ./phrases

pub data Failure { message: LogLine }

// An editor's folder. It's held open, since `path` may come to lead to another incident. The lock
// keeps a second editor out, whose saves would overwrite the first one's lines.
pub type Claimed { path: Path, files: io.Folder, lock: io.Lock }

pub fn claim_for_editing(path: Path) -> Claimed {
  files = io.Folder.open_or_create(path)
  lock = files.lock(0s) catch io.Error { reason: :busy, .. } {
    fail Failure { message: "that log is already open in another window" }
  }

  Claimed { path, files, lock }
}

// The log and the settings are both read before anything is written, so that a folder in which
// either is refused is left as it was.
pub fn Claimed.open(self, boat_file: Path?) -> Incident {
  saved = @read_log()
  boat = if boat_file is some(file) { @replace_boat(load_new_boat(file)) } else { @keep_boat() }
  log = if saved is some(earlier) { @resume_log(earlier) } else { @start_log() }
  Incident(boat, log)
}

fn Claimed.read_log(self) -> Log? {
  decode_log(@files.read("log.json") catch io.Error { reason: :missing, .. } { return none })
}

// It's saved at once, so that a bad folder is found out before anything is typed.
fn Claimed.start_log(self) -> Log {
  @save_log(Log())
  Log()
}

// The last editor may have been killed before its save was durable.
fn Claimed.resume_log(self, take log: Log) -> Log {
  @files.sync()
  log
}

// The settings are copied in, so that a restart needs only the folder's name.
fn Claimed.replace_boat(self, take boat: Boat) -> Boat {
  // The report depends on this one setting. Settings that can't be read may have had another.
  keeps_limit = (load_own_boat(@path).check_minutes == boat.check_minutes) catch _ { false }
  if not keeps_limit { @discard_report() }

  @save_boat(boat)
  boat
}

// An incident that has no settings yet is given the defaults.
fn Claimed.keep_boat(self) -> Boat {
  is_first_boat = not @files.exists("boat.json")
  boat = load_own_boat(@path)
  if is_first_boat { @save_boat(boat) }
  boat
}

fn Claimed.save_boat(self, boat: Boat) { @files.save("boat.json", boat.to_json()) }

// An editor reads this by its path too, since a held folder follows no link and boat.json may be
// one. It does so only as it opens, just after it has taken the folder at that path.
pub fn load_own_boat(folder: Path) -> Boat {
  load_boat("{folder}/boat.json") catch io.Error { reason: :missing, .. } { Boat {} }
}

fn load_boat(file: Path) -> Boat {
  source = io.read(file)
  Boat.from_json(source) catch e {
    fail Failure { message: "{file.display()} can't be used: {e}" }
  }
}

// An incident's own settings aren't checked like this, since it has to open with what it has.
fn load_new_boat(file: Path) -> Boat {
  boat = load_boat(file)
  if phrases.find_unusable(boat) is some(phrase) {
    fail Failure { message: "{file.display()} can't be used: the phrase {phrase} can never count" }
  }

  boat
}

pub fn load_log(folder: Path) -> Log? {
  decode_log(io.read("{folder}/log.json") catch io.Error { reason: :missing, .. } { return none })
}

fn decode_log(source: [u8]) -> Log {
  json.decode_saved<Log>(source) catch e {
    fail Failure { message: "log.json is damaged, and has been left as it is: {e}" }
  }
}

pub fn Claimed.save_log(self, log: Log) {
  claim if succeeds {
    any io.Folder.save(_, name, bytes, _, durable) returned _ {
      name == "log.json" and durable and bytes == json.encode(log).bytes
    }
  }

  @files.save("log.json", json.encode(log))
}

// Call this before a change is saved, so that a crash can't leave a report that's out of date.
pub fn Claimed.discard_report(self) {
  if @files.exists("report.txt") { @files.remove("report.txt") }
}

// Returns where it was saved, in words.
pub fn Claimed.save_report(self, report: Str) -> Text {
  @files.save("report.txt", report)
  if @is_at_path() {
    file: Path = "{@path}/report.txt"
    file.display()
  } else {
    "report.txt, in the folder that used to be {@path.display()}"
  }
}

// A path that can't be looked up doesn't lead to it.
fn Claimed.is_at_path(self) -> Bool {
  (io.stat(@path) is some(named)
      and @files.stat() is some(own)
      and own.is_same_file(named)) catch _ {
    false
  }
}
