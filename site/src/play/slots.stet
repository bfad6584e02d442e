// The browser's storage, which every tab shares. saving.stet decides when to use it.
import json { Json }
import storage
import ./card { Card }
import ./journal { Journal }

const game_key = "game"
const card_key = "report_card"

// The plain slots are made here, where the compiler can see their keys and check what's saved.
live game_slot = storage.slot(game_key, Journal {}, shows_notice: false)
live card_slot = storage.slot(card_key, Card(), shows_notice: false)

pub live game = shared_slot(@game_slot, game_key)
pub live card = shared_slot(@card_slot, card_key)

// Notices what another tab saves, and won't save over it until this tab has taken it in. It goes by
// the saved text, since a plain slot stops hearing other tabs once a save has failed.
helper shared_slot<T: Json + Copy + Owned>(slot: storage.slot<T>, key: Str) {
  live other_tabs = storage.watch(key, on.outside_change: look())

  // What this tab last saved or read, and its text.
  pub var value = slot.value
  var text = Storage.get(:local, key)

  // The save has since been erased, or replaced by text that can't be read.
  pub var is_gone = false
  pub live has_failed = slot.has_failed

  // How many saves by other tabs it has noticed, and whether the latest is still to be taken in.
  pub var saves_noticed = 0
  var has_news = false

  // A tab that the browser has put to sleep isn't told of what's saved meanwhile.
  task look_on_waking {
    loop {
      await Window.wait_for(["visibilitychange"])
      look()
    }
  }

  pub fn look() {
    latest = Storage.get(:local, key)
    @is_gone = false
    if latest == @text { return }
    if latest is some(saved) and json.try_decode<T>(saved) is some(theirs) {
      (@value, @text, @has_news) = (theirs, latest, true)
      @saves_noticed += 1
    } else {
      @is_gone = true
    }
  }

  // Returns true, just once, if `value` is another tab's. The caller has to take it in.
  pub fn take_news() -> Bool { replace(edit @has_news, false) }

  // Returns false if there's no room, or there's news to take in first.
  pub fn save(own: T) -> ignorable Bool {
    look()
    if @has_news { return false }
    slot.set(own)
    if slot.has_failed { return false }
    (@value, @text, @is_gone) = (own, Storage.get(:local, key), false)
    true
  }
}
