// The fields that figures are typed in, and what's said when one is refused.
//
// To add a figure, give it a type and a Limit in rules/units.stet, add a row to the table below,
// and draw a FigureField for it.
import notices { Notice, Notices }
import widgets/toasts
import ../rules/design { Tier }
import ../rules/units { Limit }

// - `sites`: the figure is saved as soon as it's entered, by the field's `on.change`.
// - `form`: Save reads it, as the parameter that has the figure's name. Don't tie it to a var, or
//   Stet will erase text that doesn't fit as soon as a click changes anything else.
// - `fieldset`: it's in a form too, but under a legend, so its own label isn't drawn.
type Place = sites | form | fieldset

pub table Figure     | place: Place | label: Str              | unit: Str       | limit: Limit {
  travel_cost        | :sites       | "Travel cost"           | "$"             | units.price_limit
  travel_days        | :sites       | "Travel and wait"       | "days"          | units.days_limit
  hourly_rate        | :sites       | "Labor"                 | "$/hour"        | units.price_limit
  restock_months     | :sites       | "Restocked every"       | "months"        | units.months_limit
  rush_days          | :sites       | "A rush order takes"    | "days"          | units.days_limit
  sites              | :sites       | "How many"              | "sites"         | units.count_limit
  units              | :sites       | "Refrigerators"         | "units"         | units.count_limit
  downtime_cost      | :sites       | "A day without cooling" | "$"             | units.price_limit
  confidence         | :sites       | "Stock confidence"      | "%"             | units.confidence_limit
  holding            | :sites       | "Holding cost"          | "%"             | units.holding_limit
  price              | :form        | "Price"                 | "$"             | units.price_limit
  part_rate          | :form        | "Failures a year"       | "per 100 units" | units.rate_limit
  rate               | :form        | "Times a year"          | "per 100 units" | units.rate_limit
  pack               | :form        | "How many"              | ""              | units.pack_limit
  minutes_to_open    | :fieldset    | "Minutes to open"       | "min"           | units.minutes_limit
  minutes_to_replace | :fieldset    | "Minutes to replace"    | "min"           | units.minutes_limit
}

fn Figure.refusal(self) -> Text { "{@label}: {@limit.refusal}" }

// `children` are drawn after the field, and before a form's refusal of it.
pub view FigureField(figure: Figure, hint: Str = "", children: view() = view() {}, ...input) {
  is_in_form = figure.place != :sites

  // Outside a form, Stet gives no notice of its own for a field that's left empty.
  <div
    class="figure"
    on.change={
      if not is_in_form and value.is_blank() { toasts.show(figure.refusal(), kind: :warning) }
    }
  >
    <label>
      if figure.place != :fieldset { {figure.label} }
      <WithUnit unit={figure.unit}>
        <input
          name={if is_in_form { figure.name }}
          aria-label={if figure.place == :fieldset { figure.label }}
          inputmode={if figure.limit.has_decimals { "decimal" } else { "numeric" }}
          ...
        />
      </WithUnit>
    </label>
    if not hint.is_empty() { <small>{hint}</small> }
    children()
    if is_in_form {
      <Notices field={figure.name}>
        view show(_) { <small class="field-error">{figure.limit.refusal}</small> }
      </Notices>
    }
  </div>
}

// Draws the unit inside an input's box.
view WithUnit(unit: Str, children: view()) {
  if unit.is_empty() {
    children()
  } else {
    <span class="input">children() <span class="unit" aria-hidden="true">{unit}</span></span>
  }
}

// Stet reads what's typed, in the reader's own way of writing numbers, but says only that it isn't
// valid. This rewords that for a field outside a form, and leaves any other notice as it is.
pub view Refusals() {
  <Notices class="refusals">
    view show(notice) {
      if reworded(notice) is some(text) {
        <div class="refusal"><span>"{text} "</span> <notices.Buttons notice={notice}/></div>
      }
    }
  </Notices>
}

const pack_of = "Pack of "

// A row under Spares has a field of its own, which `reworded` knows by this label.
pub fn pack_label(item: Str, tier: Tier) -> Text { "{pack_of}{item} at the {tier.name}" }

// Outside a form, all that a notice has of its field is the label that its text starts with.
fn reworded(notice: Notice) -> Text? {
  if notice.kind != :invalid { return none }
  (label, _) = notice.text.cut_last(':')
  if label.starts_with(pack_of) { return "{label}: {units.pack_limit.refusal}" }
  under_sites = Figure.all.filter(figure => figure.place == :sites)
  under_sites.first_where(figure => label.starts_with(figure.label))?.refusal()
}
