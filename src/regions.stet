// The parts of a sample that the caller has named.
import ./rect { Rect }

// Its edges are on the survey's grid, so each pixel is wholly inside it or wholly outside.
pub data Region { name: Text, area: Rect, is_skipped: Bool }
