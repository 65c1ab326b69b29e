// The commands that change a session. Each edits a draft of the State, which is discarded if the
// command is refused.
import ./protocol { Command }
import ./readings { Row }
import ./replies
import ./state { SessionKey, State }

// Returns the reply.
pub fn run(edit draft: State, key: SessionKey, command: Command, now: Moment) -> Text {
  var session = draft.session(key)
  reply = match command {
    :protect(zone) => {
      session.protect(zone)
      "OK"
    }
    :quote(scan) => {
      session.check_ready()
      session.logbook.check(scan, now)
      session.offer([scan])
      replies.proposal(session)
    }
    :approve(id) => {
      session.approve(id, now)
      "OK {replies.progress(session, now)}"
    }
    :row(id, number, pixels) => {
      session.report_row(id, number, pixels.size)
      draft.add_row(key, id, number, Row(pixels, session.logbook.setup.elements.size))
      "OK {replies.progress(session, now)}"
    }
    :abort(id, exposed_rows) => {
      session.abort(id, exposed_rows)
      "OK {replies.progress(session, now)}"
    }
  }

  draft.save_session(key, session)
  reply
}
