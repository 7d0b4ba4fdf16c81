// Designs and packing lists as files.
import browser
import csv
import widgets/toasts
import ./rules/study { Study }
import ./rules/units { Usd }
import ./workspace

pub fn save_design() {
  current = Study { design: workspace.design, baseline: workspace.baseline }
  Files.download(File([current.to_file()], "design.json"))
}

pub action open_design(file: File) {
  queue if running

  text =
    (await Files.read_text(file)) else return toasts.show("That file isn’t text.", kind: :error)
  opened = Study.from_file(text) catch problem {
    return toasts.show("That file isn’t a design: {problem}", kind: :error)
  }

  if workspace.replace_study(opened) {
    toasts.show("Opened {opened.design.assembly.items[0].name}.")
  }
}

pub fn save_packing_list() {
  var sheet = csv.Writer.for_people(',', [:words, :words])
  sheet.write_row(["Site", "Spare", "In each kit", "Kits", "Total to send", "Price each (USD)"])
  for kit in workspace.analysis.kits {
    for spare in kit.spares {
      counts = [spare.quantity, kit.site_count, spare.quantity * kit.site_count]
      sheet.write_cell(kit.tier.label)
      sheet.write_cell(workspace.design.assembly.label_of(spare.item_id))
      for count in counts { sheet.write_cell("{count}") }
      sheet.write_cell("{Usd.units(spare.cents_each)}")
      sheet.end_row()
    }
  }

  // Excel needs the mark at the start to read the file as UTF-8.
  Files.download(File(["\u{feff}{sheet.take_text()}"], "packing-list.csv"))
}
