// A design with its baseline, and the file that holds both.
import format { Flat }
import json { Json }
import ./design { Design }

// `baseline` is the design that changes are measured against.
pub data Study { design: Design, baseline: Design }
pub Study is Json

pub fn Study.of(design: Design) -> Study { Study { design, baseline: design } }

// The design's own keys are at the top, so a file of just a design is one with no baseline.
data StudyFile { design: Flat<Design>, baseline: Design? = none }
StudyFile is Json { null_is_none = false }

// Most keys have a default, so skipping a misspelled one would quietly change the design.
pub fn Study.from_file(text: Str) -> Study {
  file = json.decode_strict<StudyFile>(text)
  Study { design: file.design.value, baseline: file.baseline else file.design.value }
}

pub fn Study.to_file(self) -> Text {
  json.pretty(json.encode(StudyFile { design: Flat(@design), baseline: @baseline }))
}
