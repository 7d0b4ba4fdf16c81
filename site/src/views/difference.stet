// How far a figure has moved. Less is better for every figure on this page.
import ../wording
import ../workspace

pub type Unit = days | dollars

pub fn Unit.text(self, amount: F64) -> Text {
  match self {
    :days => wording.figure(amount)
    :dollars => wording.dollars(amount)
  }
}

table smallest_shown(unit: Unit) -> F64 {
  :days    => 0.05
  :dollars => 0.5
}

pub view Difference(amount: F64, unit: Unit) {
  // Sums that are equal can differ in their last bits.
  if amount.abs() < 0.000001 {
    <span class="muted">"No change"</span>
  } else if amount.abs() < smallest_shown(unit) {
    <span class="muted">"About the same"</span>
  } else if amount < 0.0 {
    <span class="better">"−{unit.text(-amount)}"</span>
  } else {
    <span class="worse">"+{unit.text(amount)}"</span>
  }
}

// For a figure that's summed over faults, and so leaves out those that no site can repair.
pub view SinceBaseline(now: F64, before: F64, unit: Unit) {
  if workspace.is_comparable {
    <span tabindex="0" data-tip="The baseline has {unit.text(before)}.">
      <Difference amount={now - before} unit={unit}/>
    </span>
  } else {
    <span
      class="muted"
      tabindex="0"
      data-tip="This design and the baseline leave out different faults."
    >
      "Can’t compare"
    </span>
  }
}
