// The design that's being worked on, and all that follows from it.
import ./example
import ./rules/analysis { Analysis }

pub var design = example.solar_refrigerator()
pub live analysis = Analysis.of(@design)
