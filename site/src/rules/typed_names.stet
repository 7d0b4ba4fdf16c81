// Which of a list's names someone means by what they've typed.
//
// A name matches if it's what was typed, whatever its capitals or outer spaces. The three rules
// here differ only in what they do when several match:
//
//   rule         | is for                                | and of several, takes
//   `meant`      | Enter, in a list of tools or items    | as typed, then as trimmed, then the first
//   `spelling`   | a tool that's added to an item        | as typed, then the first
//   `only_named` | Save, with an item's name left typed  | none
import text_search
import unicode

// The positions of the names that match.
fn named(names: [Text], typed: Str) -> List<Int> {
  wanted = unicode.name_key(typed)
  if wanted.is_empty() { return [] }
  positions(names).filter(at => unicode.name_key(names[at]) == wanted)
}

// Of names that are spelled equally well, this passes over those at the `chosen` positions.
pub fn meant(names: [Text], typed: Str, chosen: [Int]) -> Int? {
  named(names, typed)
    .min_by(at => (names[at] != typed, names[at] != unicode.trim(typed), chosen.has(at)))
}

// A known spelling is left alone, even if there's another, since other sites may have that one.
fn spelling(names: [Text], typed: Str) -> Text? {
  names.first_where(name => name == typed) else names[try named(names, typed).first()]
}

pub fn only_named(names: [Text], typed: Str) -> Int? {
  [at] = named(names, typed) else return none
  at
}

// The positions to list, with the one that's meant first. No other that's chosen is listed.
pub fn offered(names: [Text], typed: Str, chosen: [Int]) -> List<Int> {
  (first, whole) = (meant(names, typed, chosen), named(names, typed))
  others = positions(names).filter(
    at => at != first
      and not chosen.has(at)
      and (whole.has(at) or text_search.contains(names[at], typed))
  )

  if first is some(at) { [at] + others } else { others }
}

// Sites' tools are matched by name, so "wrench" has to become the "Wrench" that they already have.
// A new tool keeps the spelling that it was first typed in.
pub fn respelled(typed: [Text], known: [Text]) -> List<Text> {
  var tools = List<Text>()
  for name in typed {
    if unicode.name_key(name).is_empty() { continue }
    spelled = spelling(known, name) else spelling(tools, name) else unicode.trim(name)
    if not tools.has(spelled) { tools.push(spelled) }
  }

  tools
}

fn positions(names: [Text]) -> List<Int> { List.filled_by(names.size, at => at) }
