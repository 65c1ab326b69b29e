// Why a request was refused. A refused request changes nothing.

pub type Refusal = unknown | bad(problem: Text) | quota(what: Text)

// The words after ERR: a code for programs, and then the reason for people.
pub fn Refusal.reply(self) -> Text {
  match self {
    :unknown => "unknown there's no such command"
    :bad(problem) => "bad {problem}"
    :quota(what) => "quota too many {what}"
  }
}
