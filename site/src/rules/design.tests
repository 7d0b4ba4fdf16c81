import ./fixtures { small_design }
import ./generated { RowSeed, design_from }

test "a design reads back from its file" (unit: RowSeed, rest: List<RowSeed>) {
  for design in [small_design(), design_from(unit, rest)] {
    expect Design.from_file(design.to_file()) == design
  }
}

test "a file is refused whichever key is misspelled" {
  lines = small_design().to_file().lines().map(line => "{line}")
  expect lines.count(line => line.contains(`":`)) > 100
  for at, line in lines {
    if not line.contains(`":`) { continue }
    var damaged = copy lines
    damaged[at] = line.replace(`":`, `x":`)
    expect Design.from_file(damaged.join("\n")) fails json.Error { .. }
  }
}

test "a file is refused if it's unclear, or doesn't hold together" {
  file = json.encode(small_design())
  for (right, wrong) in [
    (`"tools":["Torch"]`, `"tools":["Torch"],"tools":[]`),
    (`"tools":["Torch"]`, `"tools":null`),
    (`"sealed_module"`, `"sealed"`),
    (`"minutes":120`, `"minutes":-120`),
    (`"level":2`, `"level":3`),
    (`"id":5,`, `"id":2,`),
    (`"id":12,`, `"id":11,`),
    (`"breaks":[6]`, `"breaks":[]`),
    (`"breaks":[6]`, `"breaks":[6,66]`),
  ] {
    expect Design.from_file(file.replace(right, wrong)) fails json.Error { .. }
  }
}
