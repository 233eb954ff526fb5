// The layers that researchers mark, and ask for forecasts of.
import ./units { Depth }

// A buried layer that matters, such as one with remains in it.
pub data Mark { top: Depth, bottom: Depth } where 0 < top <= bottom

pub fn Mark.distance_to(self, depth: Depth) -> Depth { max(max(@top - depth, depth - @bottom), 0) }
