// What the page's tests share.
import json
import test_tabs { BrowserTab, becomes_true, css, in_row, open_blank_tab, wait }
import ../rules/design { Design }
import ../rules/fixtures { small_design }
import ../rules/study { Study }

// Opening the page with a design already saved.

pub fn open_study(study: Study) -> BrowserTab {
  tab = open_blank_tab()
  tab.store(:local, "study", json.encode(study))
  tab.visit("/")
  tab
}

pub fn open_with(design: Design) -> BrowserTab { open_study(Study.of(design)) }

pub fn open_small() -> BrowserTab { open_with(small_design()) }

// Fields and forms.

pub fn enter(tab: BrowserTab, field: Str, text: Str) {
  tab.type(field, text)
  tab.press("enter")
}

// The tools or the items that the open form has chosen.
pub fn chips(tab: BrowserTab) -> List<Text> {
  tab.texts(css("dialog .chip")).map(chip => chip.replace(" ×", ""))
}

// What the open form says is wrong with its fields.
pub fn problems(tab: BrowserTab) -> List<Text> { tab.texts(css("dialog .field-error")) }

// The outline.

pub fn item_row(name: Str) -> Text { css(".item-row .name", text: name) }

// Leaves the form open, with enough in it to be saved.
pub fn begin_part(tab: BrowserTab, name: Str, price: Str) {
  tab.click("Add part")
  tab.type("Name", name)
  tab.type("Price", price)
}

pub fn edit_item(tab: BrowserTab, item: Str) {
  tab.click(item_row(item))
  tab.click("Edit item")
}

pub fn rename(tab: BrowserTab, item: Str, name: Str) {
  edit_item(tab, item)
  tab.type("Name", name)
  tab.click("Save")
}

// Gives a module a price that includes its contents.
pub fn fix_price(tab: BrowserTab, module: Str, price: Str) {
  edit_item(tab, module)
  tab.type("Price", price)
  tab.click("The price includes the contents")
  tab.click("Save")
}

pub const tick_box = "Replace whenever its module is opened"

pub fn toggle_tick(tab: BrowserTab, part: Str) {
  edit_item(tab, part)
  tab.click(tick_box)
  tab.click("Save")
}

// The outline's rows for the parts that are ticked.
pub fn ticked_rows(tab: BrowserTab) -> List<Text> {
  tab.texts(css(".item-row:has(.badge.warning)"))
}

pub fn move_into(tab: BrowserTab, item: Str, module: Str) {
  tab.click(item_row(item))
  tab.type("Inside", module)
}

// The File menu.

pub fn pick(tab: BrowserTab, choice: Str) {
  tab.click("File")
  tab.click(choice)
}

pub fn open_file(tab: BrowserTab, text: Str) {
  pick(tab, "Open a design…")
  tab.add_file("design.json", "application/json", text.bytes)
  tab.drop_files(css(".drop-zone"), ["design.json"])
  expect becomes_true(2s, () => tab.count(css(".toast")) > 0)
}

pub fn saved_file(tab: BrowserTab) -> Text {
  pick(tab, "Save the design to a file")
  last_download(tab)
}

fn last_download(tab: BrowserTab) -> Text {
  tab.downloads().last()?.text() else panic("nothing was downloaded")
}

// The totals and the results. Only `job` clicks its own tab, so that a test can watch one change.

// The example's totals, before any change.
pub const first_totals: List<Text> = ["395", "$46,707", "$26,496"]

pub fn totals(tab: BrowserTab) -> List<Text> { tab.texts(css(".amount b")) }

pub fn clinic_remedies(tab: BrowserTab) -> List<Text> {
  tab.texts(css(".remedy[data-tier=clinic] > span"))
}

// Shows its job sheet at the site that it goes to.
pub fn show_fault(tab: BrowserTab, fault: Str) { tab.click(in_row(fault, css(".fault-name"))) }

// Leaves the form open, with nothing chosen under "What it breaks".
pub fn begin_fault(tab: BrowserTab, name: Str, rate: Str) {
  tab.click("Add fault")
  tab.type("What happens", name)
  tab.type("Times a year", rate)
}

pub fn edit_fault(tab: BrowserTab, fault: Str) {
  show_fault(tab, fault)
  tab.click("Edit fault")
}

pub fn show_job(tab: BrowserTab, fault: Str, tier: Str) {
  tab.click(in_row(fault, css(".remedy[data-tier={tier}]")))
}

// The spares that the job sheet replaces, and its total.
pub fn job(tab: BrowserTab, fault: Str, tier: Str) -> List<Text> {
  tab.click("Repairs")
  show_job(tab, fault, tier)
  tab.texts(css(".steps [data-action=replace] b, .job-sheet .total"))
}

pub fn kit(tab: BrowserTab, tier: Str) -> List<Text> {
  tab.texts(css(".kit[data-tier={tier}] tbody tr"))
}

pub fn set_pack(tab: BrowserTab, item: Str, tier: Str, text: Str) {
  enter(tab, "Pack of {item} at the {tier}", text)
}

pub fn packing_list(tab: BrowserTab) -> Text {
  tab.click("Packing list")
  last_download(tab)
}

pub fn listed_changes(tab: BrowserTab) -> List<Text> { tab.texts(css(".edits li")) }

// Waits for them to be tried.
pub fn ideas(tab: BrowserTab) -> List<Text> {
  wait(1s)
  tab.texts(css("tbody tr"))
}
