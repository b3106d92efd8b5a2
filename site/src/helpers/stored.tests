// What's in the browser's storage.
import json
import test_tabs { BrowserTab }
import ../choir { Entry }

// Boing's own throw, as it's written in a save.
pub const boing_singer =
  `{"song":"boing","throw":{"aim":{"angle":-26,"speed":91},"listener":{"across":130,"up":40}}}`

// The text of a save with these singers.
pub fn save_of(singers: [Text]) -> Text { "\{\"entries\":[{singers.join(",")}]}" }

pub fn store_choir(tab: BrowserTab, entries: [Entry]) {
  tab.store(:local, "choir", save_of(entries.map(entry => json.encode(entry))))
}

// All that's stored, by key.
pub fn storage_of(tab: BrowserTab) -> Map<Text, Text?> {
  Map.of(tab.stored_keys(:local), key => (key, tab.stored(:local, key)))
}

// The key of the kept song with this title.
pub fn key_of(tab: BrowserTab, title: Str) -> Text {
  tab.stored_keys(:local).first_where(key => (tab.stored(:local, key) else "").contains(title))
    else panic("it's kept")
}
