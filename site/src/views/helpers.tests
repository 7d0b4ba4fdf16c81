import json
import test_tabs { BrowserTab, css, open_blank_tab }
import ../rules/design { Design }
import ../rules/fixtures { small_design }
import ../workspace { Study }

pub fn open_with(design: Design) -> BrowserTab {
  tab = open_blank_tab()
  tab.store(:local, "study", json.encode(Study.of(design)))
  tab.visit("/")
  tab
}

pub fn open_small() -> BrowserTab { open_with(small_design()) }

pub fn item_row(name: Str) -> Text { css(".item-row .name", text: name) }

pub fn clinic_remedies(tab: BrowserTab) -> List<Text> {
  tab.texts(css(".remedy[data-tier=clinic] > span"))
}
