// Keeps a value in the browser's storage, through saves that fail.
import json { Json }
import storage

// Once a save has failed, a slot stops following other tabs, and never saves again if one of them
// writes. So the page uses each slot through this. What couldn't be saved goes with the next
// change, unless another tab saves something first. Then it's dropped, and `on.overtaken` is
// called.
pub helper keeper<T: Json + Copy + Owned>(slot: storage.slot<T>, key: Str, on.overtaken) {
  live other_tabs = storage.watch(key, on.outside_change: follow_other_tabs())

  // While the slot's save has failed, these are the text that was last seen in storage, and what
  // another tab has saved since. That isn't written back at once, since the tab may be saving more.
  var last_seen: Text? = none
  var newer: T? = none

  pub live value = @newer else slot.value
  pub live is_unreadable = @newer is none and slot.is_unreadable
  pub live is_new = @newer is none and slot.found is none and not slot.is_unreadable
  pub live has_failed = @newer is none and slot.has_failed

  // Makes the change to the newest value, and saves that.
  pub fn change<R: Owned>(make_change: pure fn(edit T) -> R) -> R {
    // A failed slot's `change` won't save over another tab's write, even one that's been taken in.
    // `set` will, so it starts the slot again from the newest value: that tab's, or else our own.
    if slot.has_failed {
      follow_other_tabs()
      slot.set(@value)
      @newer = none
    }

    outcome = slot.change(make_change)
    if slot.has_failed { @last_seen = Storage.get(:local, key) }
    outcome
  }

  fn follow_other_tabs() {
    if not slot.has_failed { return }
    text = Storage.get(:local, key) else return
    if text == @last_seen { return }
    @newer = json.try_decode<T>(text) else return
    @last_seen = text
    on.overtaken()
  }
}
