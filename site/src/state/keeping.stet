// Keeps the two tries in the browser. They're one text under one key, which is only read as the
// page opens, so tabs play on separately and the last to save wins, whole.
import router
import widgets/toasts
import ../rules/notes { Notes }
import ../rules/saves

const key = "pasture"

var is_unsaved = false
var has_warned = false

pub fn load() -> Text? { Storage.get(:local, key) }

pub fn save(her_notes: Notes) {
  @is_unsaved = not Storage.set(:local, key, saves.write(her_notes))
  if not @is_unsaved or @has_warned { return }
  @has_warned = true
  toasts.show("This browser can't save the pasture.", kind: :warning, duration: 9s)
}

// This works even when there's no room for a new save.
pub fn forget() { _ = Storage.set(:local, key, none) }

task guard_pasture {
  run while @is_unsaved

  await router.ask_before_leaving("Leave this pasture? It couldn't be saved.")
}
