import test_tabs { BrowserTab, css, wait }
import ../rules/fixtures { small_design }
import ./helpers { open_small, open_with }

with test_tabs

fn ideas_shown(tab: BrowserTab) -> List<Text> {
  wait(1s)
  tab.texts(css("tbody tr"))
}

test "an idea does what it promised, once" {
  tab = open_small()
  tab.click("Ideas")
  expect ideas_shown(tab) == [
    "Move Compressor out of Circuit −14.2 −$2,732 +$2,200 Try it",
    "Unseal Circuit −14.1 −$2,708 +$2,200 Try it",
    "Add Torch to the clinic’s tools −14.0 −$2,268 +$4,200 Try it",
    "Add Iron to the clinic’s tools +0.3 −$490 −$1,300 Try it",
    "Move Fuse out of Box −0.5 −$190 −$100 Try it",
  ]
  tab.double_click("Try it: Move Compressor out of Circuit")
  expect tab.texts(css(".amount")) == ["28.3 −14.2", "$8,248 −$2,732", "$10,280 +$2,200"]
  expect ideas_shown(tab).size == 2
}

test "a way to repair what no site can comes first" {
  var design = small_design()
  (design.workshop.tools, design.factory.tools) = (Set(), Set())
  tab = open_with(design)
  tab.click("Ideas")
  expect ideas_shown(tab)[0].starts_with("Move Compressor out of Circuit Makes 1 fault repairable")
}
