// Places in the courtyard.
import ./units { Cm }

// A place on the plan, measured across and down from its top left corner.
pub data Spot { x: Cm, y: Cm }
