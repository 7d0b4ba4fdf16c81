import ./analysis { Analysis }
import ./fixtures { small_design }

fn contents(design: Design) -> List<List<Text>> {
  Analysis.of(design).kits.map(kit => kit.spares.map(spare => "{spare.quantity} {spare.name}"))
}

test "each site stocks what its own repairs use" {
  // A clinic expects 4 fuses and 3 boxes in its year, and a workshop 1 circuit in its six months.
  expect contents(small_design()) == [["6 Box", "8 Fuse"], ["3 Circuit"], []]

  analysis = Analysis.of(small_design())
  expect analysis.kits[0].spares[0].faults == ["Lightning", "Display dims"]
  expect analysis.stock_dollars() == 10.0 * 628.0 + 2.0 * 900.0
}

test "a rare fault still has a spare, and one that never happens doesn't" {
  var design = small_design()
  design.faults[2].rate = 0.01
  expect contents(design)[1] == ["1 Circuit"]
  design.faults[2].rate = 0
  expect contents(design)[1].is_empty()
}

test "quantities match the Poisson distribution, as summed term by term elsewhere" {
  expect enough_for(0.05, 95) == 0 and enough_for(0.06, 95) == 1
  expect enough_for(4.0, 50) == 4 and enough_for(4.0, 95) == 8 and enough_for(10.0, 99) == 18
  expect enough_for(1000.0, 95) == 1052 and enough_for(1_000_000.0, 99) == 1_002_327
}

test "more failures never need fewer spares" (hundredths: u16, more: u8, confidence: Confidence) {
  expected = F64(hundredths) / 100.0
  expect enough_for(expected, confidence) <= enough_for(expected + F64(more) / 100.0, confidence)
}
