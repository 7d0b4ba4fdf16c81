// How figures and remedies are put into words.
import ./rules/assembly { Assembly, Work }
import ./rules/design { Fault }
import ./rules/obstacles { Obstacle }
import ./rules/reach { Shift }
import ./rules/repair { Repair }
import ./rules/units { Days }

pub fn cents(amount: Int) -> Text {
  "${(amount / 100).with_commas()}.{(amount % 100).zero_pad(2)}"
}

pub fn dollars(amount: F64) -> Text { "${whole(amount)}" }

pub fn rounded_cents(amount: Int) -> Text { dollars(F64(amount) / 100.0) }

fn whole(number: F64) -> Text {
  number.round().to_int()?.with_commas() else number.to_fixed(0)
}

// A large figure has no use for a decimal place, and a tiny one shouldn't look like none.
pub fn figure(number: F64) -> Text {
  if number >= 99.95 or number == 0.0 { return whole(number) }
  if number < 0.05 { "<0.1" } else { number.to_fixed(1) }
}

pub fn duration(days: F64) -> Text {
  if days < 1.0 { "{figure(days * 24.0)} hours" } else { "{figure(days)} days" }
}

// Gives the days just as they were entered.
pub fn days(entered: Days) -> Text {
  if entered.units % 100 == 0 {
    (entered.units / 100).with_noun("day", "days")
  } else {
    "{entered} days"
  }
}

pub fn toll(fault: Fault, repair: Repair) -> Text {
  lost = if fault.stops_cooling { duration(repair.days_without_cooling) } else { "stays cold" }
  "{rounded_cents(repair.cost())} · {lost}"
}

pub fn effort(work: Work) -> Text {
  tools = if work.tools.is_empty() { "by hand" } else { work.tools.join(", ") }
  "{work.minutes} min · {tools}"
}

pub fn obstacle(found: Obstacle) -> Text {
  match found {
    :is_sealed(name) => "{name} is sealed."
    :cannot_open(name, missing) => "Opening {name} needs {listed(missing)}."
    :cannot_replace(name, missing) => "Replacing {name} needs {listed(missing)}."
    :not_stocked(name) => "{name} is not stocked here."
    :uses_up(module, part, to_replacing) =>
      "Opening {module} uses up {part}. {to_replacing.map(each => obstacle(each)).join(" ")}"
  }
}

// Gives a sentence for the faults that have stopped reaching the item, and one for those that have
// begun to, if there are any.
pub fn shift(found: Shift, item: Str) -> List<Text> {
  var sentences = List<Text>()
  for (faults, adverb) in [(found.stopped, "no longer"), (found.begun, "now")] {
    if faults.is_empty() { continue }
    verb = if faults.size == 1 { "reaches" } else { "reach" }
    sentences.push("{fault_names(faults)} {adverb} {verb} {item}.")
  }

  sentences
}

pub fn fault_names(faults: [Fault]) -> Text { listed(faults.map(fault => "“{fault.name}”")) }

// Gives "a", "a and b" or "a, b and c".
pub fn listed(names: [Text]) -> Text {
  last = names.last() else return ""
  if names.size == 1 { last } else { "{names[..names.size - 1].join(", ")} and {last}" }
}

pub fn spares_of(repair: Repair, assembly: Assembly) -> Text {
  repair.replaced_rows().map(row => assembly.label_of(assembly.items[row].id)).join(" + ")
}

// The largest thing that a repair replaces.
pub table Scale | label: Str {
  part          | "Part"
  module        | "Module"
  unit          | "Whole unit"
}

pub fn Scale.of(repair: Repair, assembly: Assembly) -> Scale {
  rows = repair.replaced_rows()
  if rows.has(0) { return :unit }
  if rows.all(row => assembly.items[row].kind == :part) { :part } else { :module }
}

expect cents(123_405) == "$1,234.05" and rounded_cents(123_450) == "$1,235"
expect figure(99.96) == "100" and figure(0.04) == "<0.1" and figure(0.0) == "0"
expect duration(0.25) == "6.0 hours" and duration(6.04) == "6.0 days"
expect days(1) == "1 day" and days(10) == "10 days" and days(0.25) == "0.25 days"
expect listed(["a"]) == "a" and listed(["a", "b", "c"]) == "a, b and c"
