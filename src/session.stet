// One visitor's work on one sample.
import server/store
import ./logbook { Logbook }
import ./setup { Setup }

pub type Session { pub logbook: Logbook }

pub Session is store.Row

pub fn Session.new(setup: Setup) -> Session { Session { logbook: Logbook(setup) } }
