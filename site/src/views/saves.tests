// Reads and writes what the page has saved, as another tab or an earlier version would.
import json
import test_tabs { BrowserTab }
import ../rules/entered { EnteredHousehold }
import ../rules/progress { Progress }

const key = "rebate-finder"

pub fn read_save(tab: BrowserTab) -> Text { tab.stored(:local, key) else panic("nothing is saved") }

// A tab that doesn't hear of the save is left out of date.
pub fn write_save(tab: BrowserTab, save: Str, is_heard: Bool = true) {
  tab.store(:local, key, save, is_heard: is_heard)
}

// The text of a save in which she hasn't chosen a group.
pub fn save_of(household: EnteredHousehold, progress: Progress = Progress()) -> Text {
  `{"household":` + json.encode(household) + `,"progress":` + json.encode(progress) + "}"
}

// Opens her save again without this record, which has to be in it with just this value.
pub fn reload_without(tab: BrowserTab, record: Str, value: Str) {
  (save, entry) = (read_save(tab), ",\"{record}\":{value}")
  expect save.contains(entry)
  write_save(tab, save.replace(entry, ""))
  tab.reload()
}
