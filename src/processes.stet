// Finds the processes that were started on a terminal. They share its session, though a shell may
// have put them in several groups. A daemon has left it.
import io
import unix { ProcessControl }

pub type Pid = Int where it > 1

pub data Member { pid: Pid, is_in_foreground: Bool }

// Those that are still running.
pub fn in_session(session: Pid) -> List<Member> {
  names = io.list_names("/proc") catch e {
    Log.line("gloves: couldn't look for what the catch log has started: {e}")
    return []
  }

  names.filter_map(name => {
    pid = try Pid.of(try name.to_int())

    // It has just ended, or it's hidden because it's another user's.
    stat = io.read("/proc/{name}/stat") catch _ { return none }
    member_of(session, pid, stat.utf8_lossy())
  })
}

// It looks twice, since one may start another and end while they're being listed.
pub fn are_gone(session: Pid) -> Bool {
  in_session(session).is_empty() and in_session(session).is_empty()
}

// The fields follow the program's name, which may have parentheses of its own.
fn member_of(session: Pid, pid: Pid, stat: Str) -> Member? {
  [state, _, group, its_session, _, foreground, ..] =
    (try stat.cut_last(')').1).words().list() else return none
  if its_session.to_int() != session or state is "Z" | "X" { return none }
  Member { pid, is_in_foreground: group == foreground }
}

// It only fails if the process has ended or is another user's, and then nothing more can be done.
pub fn Member.signal(self, kind: unix.SignalKind) { _ = ProcessControl.signal(@pid, kind) }

expect member_of(7, 9, "9 (a) b) S 7 8 7 34816 8 0") == Member { pid: 9, is_in_foreground: true }
expect member_of(7, 9, "9 (log) S 7 9 7 34816 8 0") == Member { pid: 9, is_in_foreground: false }
expect member_of(7, 9, each("9 (log) Z 7 8 7 34816 8 0", "9 (log) S 7 9 9 0 -1 0", "")) is none
