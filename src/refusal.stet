// Why a request was refused. A refused request changes nothing.
import ./units { time_text }

pub type Refusal =
  | unknown
  | bad(problem: Text)
  | quota(what: Text)
  | no_session
  | not_running(id: Int)
  | order(next_row: Int)
  | running(id: Int)
  | finished
  | unfinished
  | no_goals
  | region_in_use
  | threshold(strongest: Int?)
  | changed
  | no_offer(id: Int)
  | time(needed: Int, left: Int)
  | exposure(x: Int, y: Int)
  | busy

// The words after ERR: a code for programs, and then the reason for people.
pub fn Refusal.reply(self) -> Text {
  match self {
    :unknown => "unknown there's no such command"
    :bad(problem) => "bad {problem}"
    :quota(what) => "quota too many {what}"
    :no_session => "session OPEN a session, or RESUME one by its token"
    :not_running(id) => "state scan {id} isn't running"
    :order(next_row) => "order the next row is {next_row}"
    :running(id) => "state scan {id} is still running"
    :finished => "state the session is finished"
    :unfinished => "state FINISH the session first"
    :no_goals => "state say what matters first, with WANT"
    :region_in_use => "state a goal uses that region"
    :threshold(none) => "threshold the survey has no signal, so give threshold= yourself"
    :threshold(some(strongest)) => {
      "threshold nothing stands out from the noise, so give threshold= yourself."
        + " The survey's strongest signal is {strongest}"
    }
    :changed => "busy the session changed while this was being planned"
    :no_offer(id) => "offer scan {id} isn't on offer"
    :time(needed, left) => "time it needs {time_text(needed)}, and {time_text(left)} is left"
    :exposure(x, y) => "exposure the spot at x={x} y={y} would go over its limit"
    :busy => "busy try again later"
  }
}
