// The numbers that a session is made of, and the server's limits on them.
import time

pub const max_side = 4_096        // Pixels across or down one scan, or the survey.
pub const max_pixels = 2_000_000  // Pixels in one session, counting the survey's.
pub const max_scans = 500         // Approved scans in one session.
pub const max_offers = 20         // Scans in one proposal.
pub const max_zones = 32
pub const max_regions = 32
pub const max_goals = 16
pub const max_elements = 8
pub const max_steps = 6

// Lengths are in micrometers, and a *spot* is one square micrometer of the sample.
pub const max_step = 100_000
pub type Step = Int where 1 <= it <= max_step

pub const max_coordinate = max_side * max_step
pub type Coordinate = Int where 0 <= it <= max_coordinate

pub const max_margin = 100_000
pub type Margin = Int where 0 <= it <= max_margin

pub type Side = Int where 1 <= it <= max_side
pub type RowCount = Int where 0 <= it <= max_side

// Times are in microseconds.
pub const second = 1_000_000
pub const max_time = 1_000 * 3_600 * second
pub const max_dwell = 3_600 * second
pub type Micros = Int where 0 <= it <= max_time
pub type Dwell = Int where 1 <= it <= max_dwell

// Writes a time as a request would, such as 1m30.5s or 250us.
pub fn time_text(micros: Int) -> Text { time.format_duration(micros * 1us).replace("µ", "u") }

expect time_text(90_500_000) == "1m30.5s"
expect time_text(250) == "250us"
