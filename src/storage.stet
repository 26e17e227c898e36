// Keeps the Memory in a folder, so that a restart in mid-haul changes no paths.
import error
import io
import json
import ./memory { Memory }

pub type Storage {
  file: Path,
  saved: Memory,
  pub readonly is_failing: Bool = false,
  _lock: io.Lock,
}

pub fn Storage.open(folder: Path) -> Storage {
  io.make_private_folders(folder)
  lock = io.lock("{folder}/", 0s) catch io.Error { reason: :busy, .. } {
    fail error.other("another copy is using {folder}")
  }

  file: Path = "{folder}/memory.json"
  Storage { saved: load(file), file, _lock: lock }
}

fn load(file: Path) -> Memory {
  bytes = io.read(file) catch io.Error { reason: :missing, .. } { return Memory() }
  json.decode_saved<Memory>(bytes) catch e {
    fail error.other("{file} is damaged, so move it away to start afresh: {e}")
  }
}

pub fn Storage.resume(self) -> Memory {
  claim memory.keeps_paths(@saved, result) and result.tracker.haul() == @saved.tracker.haul()

  var known = @saved
  known.note_restart()
  known
}

// The catch matters more than what's learned from it, so a failure only sets `is_failing`. The next
// change tries again.
pub fn Storage.save_if_changed(edit self, known: Memory) {
  if known == @saved { return }

  @saved = known
  @is_failing = false
  io.save(@file, json.encode(known)) catch e {
    Log.line("gloves: couldn't save what has been learned: {e}")
    @is_failing = true
  }
}
