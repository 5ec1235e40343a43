// Keeps the earlier drawings in the browser, where all tabs share them.
import storage
import ./drawing { Drawing }
import ./earlier_drawings { EarlierDrawings }
import ./show
import ./snapshot { Snapshot }

const storage_key = "earlier"

// They're kept as plain lines. As JSON, damage to one would make them all unreadable.
live saved = storage.slot(storage_key, "", from_text: read_plain, to_text: write_plain)

pub live drawings = decode(@saved.value)

// The drawings that this tab has had no room to save, and the earlier one that it chose meanwhile.
data Backlog { unsaved: EarlierDrawings = EarlierDrawings(), chosen: Drawing? = none }

var backlog = Backlog {}

fn read_plain(text: Str) -> Text? { text }

fn write_plain(text: Text) -> Text { text }

fn decode(text: Str) -> EarlierDrawings { EarlierDrawings.decode(text, show.tank.mesh.size()) }

// `chosen` is the earlier drawing that takes the replaced one's place in the tank, if any.
pub fn keep(replaced: Snapshot, chosen: Drawing?) {
  var newest = read_with_backlog()
  newest.keep(replaced, chosen: chosen)
  @backlog.unsaved.keep(replaced, chosen: chosen)
  if chosen is not none { @backlog.chosen = chosen }
  save(newest)
}

// Tries again if the last save failed. Returns false if there's still no room.
pub fn save_backlog() -> Bool {
  if @saved.has_failed { save(read_with_backlog()) }
  not @saved.has_failed
}

// Removing them needs no room, so it's never left for a later save to do.
pub fn forget() {
  _ = Storage.set(:local, storage_key, none)
  @backlog = Backlog {}
  save(EarlierDrawings())
}

// After a save has failed, the slot stops following other tabs. So this reads the storage itself.
fn read_with_backlog() -> EarlierDrawings {
  var newest = decode(Storage.get(:local, storage_key) else "")
  newest.add_missing(@backlog.unsaved, @backlog.chosen)
  newest
}

fn save(newest: EarlierDrawings) {
  @saved.set(newest.encode())
  if not @saved.has_failed { @backlog = Backlog {} }
}
