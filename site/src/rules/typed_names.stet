// Which of a list's names someone means by what they've typed. Each answer is in positions.
import text_search
import unicode

// The names that are just what was typed, whatever their capitals or outer spaces.
pub fn named(names: [Text], typed: Str) -> List<Int> {
  wanted = unicode.name_key(typed)
  if wanted.is_empty() { return [] }
  positions(names).filter(at => unicode.name_key(names[at]) == wanted)
}

// The name that Enter takes, if a whole one was typed. Of several, those that are spelled as typed
// come first, and then those that aren't chosen yet.
pub fn meant(names: [Text], typed: Str, chosen: [Int]) -> Int? {
  named(names, typed)
    .min_by(at => (names[at] != typed, names[at] != unicode.trim(typed), chosen.has(at)))
}

// The names to list, with the one that's meant first. No other that's chosen is listed.
pub fn offered(names: [Text], typed: Str, chosen: [Int]) -> List<Int> {
  (first, whole) = (meant(names, typed, chosen), named(names, typed))
  others = positions(names).filter(
    at => at != first
      and not chosen.has(at)
      and (whole.has(at) or text_search.contains(names[at], typed))
  )

  if first is some(at) { [at] + others } else { others }
}

fn positions(names: [Text]) -> List<Int> { List.filled_by(names.size, at => at) }

expect offered(["Tin", "Hinge pin", "PIN", "Pin"], " Pin", []) == [3, 1, 2]
expect offered(["Tin", "Hinge pin", "PIN", "Pin"], "pin", [2]) == [3, 1]
expect offered(["Tin", "Hinge pin", "PIN", "Pin"], "PIN", [2]) == [2, 1, 3]
expect offered(["Tin", "Hinge pin", "PIN", "Pin"], "", [2]) == [0, 1, 3]
expect meant(["Saw", "Saw "], "Saw ", []) == 1 and meant(["Saw", ""], " ", []) is none
