import ./design { Tier }
import ./fixtures { fuse, small_design, with_ticks }
import ./generated { RowSeed, design_from }

test "a design and its baseline read back from their file" (unit: RowSeed, rest: List<RowSeed>) {
  (small, drawn) = (small_design(), design_from(unit, rest))
  for (design, baseline) in [(small, drawn), (drawn, small), (drawn, drawn)] {
    saved = Study { design, baseline }
    expect Study.from_file(saved.to_file()) == saved
  }
}

test "a file of just a design opens as its own baseline" (unit: RowSeed, rest: List<RowSeed>) {
  for design in [small_design(), design_from(unit, rest)] {
    expect Study.from_file(json.pretty(json.encode(design))) == Study { design, baseline: design }
  }
}

test "a file is refused whichever key is misspelled" {
  lines = Study.of(small_design()).to_file().lines().map(line => "{line}")
  expect lines.count(line => line.contains(`":`)) > 200
  for at, line in lines {
    if not line.contains(`":`) { continue }
    var damaged = copy lines
    damaged[at] = line.replace(`":`, `x":`)
    expect Study.from_file(damaged.join("\n")) fails json.Error { .. }
  }
}

// Both are a design's JSON.
fn file_of(design: Str, baseline: Str) -> Text {
  design[..design.size - 1] + `,"baseline":` + baseline + "}"
}

test "a file is refused if its design or its baseline is unclear, or doesn't hold together" {
  file = json.encode(small_design())
  expect Study.from_file(file_of(file, file)) == Study.of(small_design())
  expect Study.from_file(file_of(file, "null")) fails json.Error { .. }
  expect Study.from_file(file_of(file_of(file, file), file)) fails json.Error { .. }
  expect Study.from_file(file_of(file, file_of(file, file))) fails json.Error { .. }
  for (right, wrong) in [
    (`"tools":["Torch"]`, `"tools":["Torch"],"tools":[]`),
    (`"tools":["Torch"]`, `"tools":null`),
    (`"faults":`, `"faults":[],"faults":`),
    (`"faults":`, `"notes":"","faults":`),
    (`"sealed_module"`, `"sealed"`),
    (`"minutes":120`, `"minutes":-120`),
    (`"rush_days":0.00`, `"rush_days":-1`),
    (`"rush_days":0.00`, `"rush_days":1000.01`),
    (`"holding_percent":0`, `"holding_percent":-1`),
    (`"holding_percent":0`, `"holding_percent":0.5`),
    (`"holding_percent":0`, `"holding_percent":101`),
    (`"level":2`, `"level":3`),
    (`"id":5,`, `"id":2,`),
    (`"id":12,`, `"id":11,`),
    (`"breaks":[6]`, `"breaks":[]`),
    (`"breaks":[6]`, `"breaks":[6,66]`),
  ] {
    flawed = file.replace(right, wrong)
    for text in [flawed, file_of(flawed, file), file_of(file, flawed)] {
      expect Study.from_file(text) fails json.Error { .. }
    }
  }
}

test "a file that's written out by hand opens, with its modules' prices worked out" {
  design = Study.from_file(
    `{"assembly":[{"id":1,"name":"Fridge","kind":"module","price":500},`
      + `{"id":2,"name":"Fuse","level":1,"price":2.50,"swapping":{"tools":["Pliers"]}}],`
      + `"faults":[{"id":3,"name":"Fuse blows","breaks":[2],"rate":20}],`
      + `"clinic":{"count":10},"workshop":{"count":2},"factory":{},`
      + `"fleet":{"units":200,"downtime_cost":144}}`
  ).design

  expect design.assembly.spare_prices == [502.50, 2.50]
  expect design.assembly.tools() == ["Pliers"]
  expect Tier.all.map(tier => design.site(tier).count) == [10, 2, 1]
  expect Tier.all.all(
    tier => design.site(tier).packs.is_empty() and design.site(tier).rush_days == 0
  )
  expect design.fleet.holding_percent == 0
  expect design.assembly.items.all(item => not item.used_up_by_opening)
}

test "a file is refused if a pack is out of range, repeated or for no item" {
  for tier in Tier.all {
    var design = small_design()
    design.site(tier).packs[3] = 1_000_000
    (file, plain) = (json.encode(design), json.encode(small_design()))
    expect Study.from_file(file) == Study.of(design)
    for wrong in ["[3,-1]", "[3,1.5]", "[3,1000001]", "[3,null]", "[3]", "[66,1]", "[3,1],[3,2]"] {
      flawed = file.replace("[3,1000000]", wrong)
      for text in [flawed, file_of(flawed, plain), file_of(plain, flawed)] {
        expect Study.from_file(text) fails json.Error { .. }
      }
    }
  }
}

test "a file keeps a part's tick, and is refused if it ticks a module" {
  design = with_ticks(small_design(), [fuse])
  file = json.encode(design)
  expect Study.from_file(file) == Study.of(design)

  // These end the rows of the whole unit, a module and a sealed module.
  for opening in [`10,"tools":[]}`, `20,"tools":["Screwdriver"]}`, `30,"tools":[]}`] {
    key = opening + `,"used_up_by_opening":`
    flawed = file.replace(key + "false", key + "true")
    for text in [flawed, file_of(flawed, file), file_of(file, flawed)] {
      expect Study.from_file(text) fails json.Error { .. }
    }
  }
}
