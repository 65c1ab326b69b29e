// What a caller says about the sample and the beamline when a session opens. It never changes.
import ./refusal { Refusal }
import ./units { Dwell, Micros, Side, Step }

pub data Setup {
  elements: List<Text>,
  steps: List<Step>,  // The pixel sizes on offer, from the survey's down to the finest.
  columns: Side,      // The survey's size, which is also the sample's.
  rows: Side,
  survey_dwell: Dwell,
  exposure_limit: Micros,
  beam_time: Micros,
  shift_end: Moment? = none,  // No scan may run past this, however much beam time is unspent.
  overheads: Overheads,
} where 1 <= elements.size <= units.max_elements and 1 <= steps.size <= units.max_steps

// The time that a scan loses once at its start, and again at the end of each row.
pub data Overheads { setup: Micros, turnaround: Micros }

pub fn Setup.find_element(self, name: Str) -> Size {
  @elements.find_where(each => each == name) else fail Refusal.bad("there's no such element")
}

// Each step has to divide the one before, so that a pixel lies inside one pixel of each coarser
// step.
pub fn steps_nest(steps: [Step]) -> Bool {
  every i in 1..steps.size { steps[i] < steps[i - 1] and steps[i - 1] % steps[i] == 0 }
}

expect steps_nest([100, 20, 5])
expect not steps_nest([100, 25, 10])
expect not steps_nest([100, 100])
