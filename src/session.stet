// One visitor's work on one sample.
import server/store
import ./refusal { Refusal }
import ./setup { Setup }
import ./units

pub type Session { pub readonly setup: Setup }

pub Session is store.Row

pub fn Session.new(setup: Setup) -> Session {
  if setup.columns * setup.rows > units.max_pixels { fail Refusal.quota("pixels") }
  if setup.survey_dwell > setup.exposure_limit {
    fail Refusal.bad("the survey's dwell is already over the limit")
  }

  Session { setup }
}
