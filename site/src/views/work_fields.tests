const spellings: List<Text> = ["Saw", "saw", "SAW", "Écrou", "écrou", "Iron"]

test "every known tool that's chosen is kept as it's spelled, once" (picks: List<u8>) {
  chosen = picks.map(pick => spellings[pick % spellings.size])
  tools = respelled(chosen, spellings)
  for name in spellings {
    expect tools.count(tool => tool == name) == if chosen.has(name) { 1 } else { 0 }
  }
}
