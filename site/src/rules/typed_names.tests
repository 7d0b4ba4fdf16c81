test "the three rules agree on a name that one has, and differ on one that several have" {
  names: List<Text> = ["saw", "Saw", "Iron"]
  for (typed, by_enter, as_tool, by_save) in [
    (" IRON", 2, "Iron", some(2)),
    ("Saw", 1, "Saw", none),
    (" Saw", 1, "saw", none),
    ("SAW", 0, "saw", none),
  ] {
    expect meant(names, typed, []) == by_enter
    expect spelling(names, typed) == as_tool
    expect only_named(names, typed) == by_save
  }
}

expect meant(["Saw", "Saw "], "Saw ", []) == 1 and meant(["Saw", ""], " ", []) is none

expect offered(["Tin", "Hinge pin", "PIN", "Pin"], " Pin", []) == [3, 1, 2]
expect offered(["Tin", "Hinge pin", "PIN", "Pin"], "pin", [2]) == [3, 1]
expect offered(["Tin", "Hinge pin", "PIN", "Pin"], "PIN", [2]) == [2, 1, 3]
expect offered(["Tin", "Hinge pin", "PIN", "Pin"], "", [2]) == [0, 1, 3]

expect respelled(["wrench ", " Saw", "WRENCH", " "], ["Wrench"]) == ["Wrench", "Saw"]

const spellings: List<Text> = ["Saw", "saw", "SAW", "Écrou", "écrou", "Iron"]

test "every known tool that's chosen is kept as it's spelled, once" (picks: List<u8>) {
  chosen = picks.map(pick => spellings[pick % spellings.size])
  tools = respelled(chosen, spellings)
  for name in spellings {
    expect tools.count(tool => tool == name) == if chosen.has(name) { 1 } else { 0 }
  }
}
