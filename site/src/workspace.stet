// The design that's being worked on, and all that follows from it. It's saved in the browser.
import storage
import extra/undo { History }
import widgets/toasts
import ./example
import ./rules/analysis { Analysis }
import ./rules/changes
import ./rules/design { Design }
import ./rules/edits { Refusal }
import ./rules/study { Study }
import ./rules/units { Id }

var history = History<Study>.new()

// An undo here would erase what another tab has just saved, so that ends the history.
live saved =
  storage.slot("study", Study.of(example.solar_refrigerator()), on.outside_change: @history.clear())

pub live design = @saved.value.design
pub live analysis = Analysis.of(@design)
pub live baseline = @saved.value.baseline
pub live baseline_analysis = Analysis.of(@baseline)
pub live is_changed = @design != @baseline
pub live is_comparable = @analysis.is_comparable_with(@baseline_analysis)

pub live is_example =
  @baseline == example.solar_refrigerator() or @baseline == example.older_refrigerator()

pub live is_unreadable = @saved.is_unreadable
pub live can_undo = @history.can_undo()
pub live can_redo = @history.can_redo()

// Makes one step that can be undone. If it's refused, this says why and returns false.
pub fn change(make_change: fn(edit Design) fails Refusal) -> ignorable Bool {
  var changed = @design
  make_change(edit changed) catch refusal {
    toasts.show(refusal.message(), kind: :warning)
    return false
  }

  earlier = copy @saved.value
  if not replace_study(Study { ..earlier, design: changed }) { return false }
  tell_of_moves(earlier)
  true
}

// A move can protect an item from a fault or expose it to one, which would be easy to miss.
fn tell_of_moves(earlier: Study) {
  // With another baseline it's another study, whose items may only share ids with these.
  if earlier.baseline != @baseline { return }
  sentences = changes.of_reach(earlier.design, @design)
  if not sentences.is_empty() { toasts.show(sentences.join(" "), duration: 10s) }
}

// Makes this both the design and the baseline. If it's refused, this says why and returns false.
pub fn start_from(start: Design) -> ignorable Bool { replace_study(Study.of(start)) }

// Makes one step that can be undone. If it's refused, this says why and returns false.
pub fn replace_study(next: Study) -> Bool {
  earlier = copy @saved.value
  if next == earlier { return true }
  if not save(next) { return false }
  @history.record(earlier)
  true
}

pub fn step_back() {
  earlier = copy @saved.value
  var restored = copy earlier
  if @history.undo(edit restored) and save(restored) { tell_of_moves(earlier) }
}

pub fn step_forward() {
  earlier = copy @saved.value
  var restored = copy earlier
  if @history.redo(edit restored) and save(restored) { tell_of_moves(earlier) }
}

// A tab that's frozen doesn't hear what the others save, so this looks before it writes.
fn save(next: Study) -> Bool {
  shown = copy @saved.value
  @saved.read_again()
  if @saved.value != shown {
    toasts.show("Another tab has changed the design, so that wasn’t done.", kind: :warning)
    return false
  }

  @saved.set(next)
  true
}

pub fn unused_id() -> Id { @design.unused_id(@baseline) }
