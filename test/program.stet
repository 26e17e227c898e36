// Starts the built program on a real pseudo-terminal of 80 by 24, for the scripts in this folder.
import error
import exec
import io
import net

pub data Gloves { child: exec.Child, terminal: net.ConnId }

// The log is a bash script, and `name` is for its file and for the folder of what's learned.
pub fn start(name: Str, script: [u8], learns_species: Bool = false) -> Gloves {
  io.save("./{name}.sh", script)
  path = Env.get("PROGRAM") else fail error.other("PROGRAM isn't set")
  (state, log) = (exec.any_argument(name), exec.any_argument("{name}.sh"))
  command: Command = if learns_species {
    "{path} --state={state} --debounce 0s --learn weight --by species bash {log} records"
  } else {
    "{path} --state={state} --debounce 0s bash {log} records"
  }

  options = exec.Start {
    input: :terminal,
    output: :terminal,
    error: :inherit,  // A development build's notes would be drawn over the buttons.
    rows: 24,
    columns: 80,
    input_permit: exec.any_input(),
  }

  :started(child) = exec.start(command, options) else fail error.other("the program didn't start")
  terminal = Exec.stream(child, :input) else panic("its input is a terminal")
  Gloves { child, terminal }
}
