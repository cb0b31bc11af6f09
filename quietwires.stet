// Codes words for a parallel cable, so that neighboring wires never switch in opposite directions
// and any one wrong wire can be corrected.

pub module
