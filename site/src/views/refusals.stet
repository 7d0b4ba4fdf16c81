// What each figure allows, and the notices that say so when one is refused.
import notices { Notice, Notices }

const days = "Enter from 0 to 1,000 days, with up to two decimal places."
const count = "Enter a whole number from 1 to 1,000,000."

pub const amount_allows = "Enter an amount from 0 to 1,000,000, in dollars and cents."
pub const minutes_allows = "Enter whole minutes from 0 to 10,000."
pub const pack_allows = "Enter a whole number from 0 to 1,000,000."
pub const rate_allows = "Enter a rate from 0 to 1,000, with up to two decimal places."

pub table Figure | label: Str              | unit: Str | allows: Str {
  travel_cost    | "Travel cost"           | "$"       | amount_allows
  travel_days    | "Travel and wait"       | "days"    | days
  hourly_rate    | "Labor"                 | "$/hour"  | amount_allows
  restock_months | "Restocked every"       | "months"  | "Enter whole months, from 1 to 120."
  rush_days      | "A rush order takes"    | "days"    | days
  sites          | "How many"              | "sites"   | count
  units          | "Refrigerators"         | "units"   | count
  downtime_cost  | "A day without cooling" | "$"       | amount_allows
  confidence     | "Stock confidence"      | "%"       | "Enter a whole percentage from 50 to 99."
  holding        | "Holding cost"          | "%"       | "Enter a whole percentage from 0 to 100."
}

pub fn Figure.refusal(self) -> Text { "{@label}: {@allows}" }

// For a form's figure. That has to be a named field, which Save reads: in one that's tied to a var,
// Stet erases text that doesn't fit as soon as a click changes anything else.
pub view FieldRefusal(field: Str, allows: Str) {
  <Notices field={field}>
    view show(_) { <small class="field-error">{allows}</small> }
  </Notices>
}

// Stet reads what's typed, in the reader's own way of writing numbers, but says only that it isn't
// valid. This rewords that, and leaves any other notice to be shown as usual.
pub view Refusals() {
  <Notices class="refusals">
    view show(notice) {
      if reworded(notice) is some(text) {
        <div class="refusal"><span>"{text} "</span> <notices.Buttons notice={notice}/></div>
      }
    }
  </Notices>
}

// Outside a form, all that a notice has of its field is the label that its text starts with.
fn reworded(notice: Notice) -> Text? {
  if notice.kind != :invalid { return none }
  (label, _) = notice.text.cut_last(':')
  if label.starts_with("Pack of ") { return "{label}: {pack_allows}" }
  Figure.all.first_where(figure => label.starts_with(figure.label))?.refusal()
}
