import test_tabs { css }
import ../rules/fixtures { small_design }
import ./helpers { ideas, open_small, open_with }

with test_tabs

test "an idea does what it promised, once" {
  tab = open_small()
  tab.click("Ideas")
  expect ideas(tab) == [
    "Move Compressor out of Circuit −14.2 −$2,732 +$2,200 Try it",
    "Unseal Circuit −14.1 −$2,708 +$2,200 Try it",
    "Add Torch to the clinic’s tools −14.0 −$2,268 +$4,200 Try it",
    "Add Iron to the clinic’s tools +0.3 −$490 −$1,300 Try it",
    "Move Fuse out of Box −0.5 −$190 −$100 Try it",
  ]
  tab.double_click("Try it: Move Compressor out of Circuit")
  expect tab.texts(css(".amount")) == ["28.3 −14.2", "$8,248 −$2,732", "$10,280 +$2,200"]
  expect ideas(tab).size == 2
}

test "a way to repair what no site can comes first" {
  var design = small_design()
  (design.workshop.tools, design.factory.tools) = (Set(), Set())
  tab = open_with(design)
  tab.click("Ideas")
  expect ideas(tab)[0].starts_with("Move Compressor out of Circuit Makes 1 fault repairable")
}
