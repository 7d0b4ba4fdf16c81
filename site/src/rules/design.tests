import ./fixtures { small_design }
import ./generated { RowSeed, design_from }

test "a design reads back from its file" (unit: RowSeed, rest: List<RowSeed>) {
  for design in [small_design(), design_from(unit, rest)] {
    expect Design.from_file(design.to_file()) == design
  }
}

test "a file is refused whichever key is misspelled" {
  lines = small_design().to_file().lines().map(line => "{line}")
  expect lines.count(line => line.contains(`":`)) > 100
  for at, line in lines {
    if not line.contains(`":`) { continue }
    var damaged = copy lines
    damaged[at] = line.replace(`":`, `x":`)
    expect Design.from_file(damaged.join("\n")) fails json.Error { .. }
  }
}

test "a file is refused if it's unclear, or doesn't hold together" {
  file = json.encode(small_design())
  for (right, wrong) in [
    (`"tools":["Torch"]`, `"tools":["Torch"],"tools":[]`),
    (`"tools":["Torch"]`, `"tools":null`),
    (`"sealed_module"`, `"sealed"`),
    (`"minutes":120`, `"minutes":-120`),
    (`"level":2`, `"level":3`),
    (`"id":5,`, `"id":2,`),
    (`"id":12,`, `"id":11,`),
    (`"breaks":[6]`, `"breaks":[]`),
    (`"breaks":[6]`, `"breaks":[6,66]`),
  ] {
    expect Design.from_file(file.replace(right, wrong)) fails json.Error { .. }
  }
}

test "a file that's written out by hand opens, with its modules' prices worked out" {
  design = Design.from_file(
    `{"assembly":[{"id":1,"name":"Fridge","kind":"module","price":500},`
      + `{"id":2,"name":"Fuse","level":1,"price":2.50,"swapping":{"tools":["Pliers"]}}],`
      + `"faults":[{"id":3,"name":"Fuse blows","breaks":[2],"rate":20}],`
      + `"clinic":{"count":10},"workshop":{"count":2},"factory":{},`
      + `"fleet":{"units":200,"downtime_cost":144}}`
  )

  expect design.assembly.spare_prices == [502.50, 2.50]
  expect design.assembly.tools() == ["Pliers"]
  expect Tier.all.map(tier => design.site(tier).count) == [10, 2, 1]
}
