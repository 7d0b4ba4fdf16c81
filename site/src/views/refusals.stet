// The notices that say what a figure allows, when one is refused.
import notices { Notice, Notices }
import ../rules/units { Limit }

pub table Figure | label: Str              | unit: Str | limit: Limit {
  travel_cost    | "Travel cost"           | "$"       | units.price_limit
  travel_days    | "Travel and wait"       | "days"    | units.days_limit
  hourly_rate    | "Labor"                 | "$/hour"  | units.price_limit
  restock_months | "Restocked every"       | "months"  | units.months_limit
  rush_days      | "A rush order takes"    | "days"    | units.days_limit
  sites          | "How many"              | "sites"   | units.count_limit
  units          | "Refrigerators"         | "units"   | units.count_limit
  downtime_cost  | "A day without cooling" | "$"       | units.price_limit
  confidence     | "Stock confidence"      | "%"       | units.confidence_limit
  holding        | "Holding cost"          | "%"       | units.holding_limit
}

pub fn Figure.refusal(self) -> Text { "{@label}: {@limit.refusal}" }

// For a form's figure. That has to be a named field, which Save reads: in one that's tied to a var,
// Stet erases text that doesn't fit as soon as a click changes anything else.
pub view FieldRefusal(field: Str, allows: Str) {
  <Notices field={field}>
    view show(_) { <small class="field-error">{allows}</small> }
  </Notices>
}

// Stet reads what's typed, in the reader's own way of writing numbers, but says only that it isn't
// valid. This rewords that, and leaves any other notice to be shown as usual.
pub view Refusals() {
  <Notices class="refusals">
    view show(notice) {
      if reworded(notice) is some(text) {
        <div class="refusal"><span>"{text} "</span> <notices.Buttons notice={notice}/></div>
      }
    }
  </Notices>
}

// Outside a form, all that a notice has of its field is the label that its text starts with.
fn reworded(notice: Notice) -> Text? {
  if notice.kind != :invalid { return none }
  (label, _) = notice.text.cut_last(':')
  if label.starts_with("Pack of ") { return "{label}: {units.pack_limit.refusal}" }
  Figure.all.first_where(figure => label.starts_with(figure.label))?.refusal()
}
