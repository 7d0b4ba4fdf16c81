// The design that's being worked on, and all that follows from it. It's saved in the browser.
import json { Json }
import storage
import ./example
import ./rules/analysis { Analysis }
import ./rules/design { Design }

pub data Study { design: Design }
pub Study is Json

live saved = storage.slot("study", Study { design: example.solar_refrigerator() })

pub live design = @saved.value.design
pub live analysis = Analysis.of(@design)
