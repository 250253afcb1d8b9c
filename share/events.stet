// What a banquet's history records. Each event keeps the names of menus and preparations as they
// were at the time, so it still reads right once one is renamed or removed.
import time
import ./effects { Effect }

pub data MenuChange { menu: Text, before: Int, after: Int }
pub data CountChange { menus: List<MenuChange>, effects: List<Effect>, reason: Text }

pub type BatchStep = claimed | made | unmade | given_back | thrown_out | still_good

pub type Event =
  | banquet_added
  | banquet_edited
  | banquet_moved(before: time.Date, after: time.Date)
  | banquet_canceled
  | banquet_restored
  | menu_added(name: Text, guests: Int)
  | menu_renamed(before: Text, after: Text)
  | menu_removed(name: Text)
  | counts_changed(CountChange)
  | preparation_added(name: Text)
  | preparation_changed(name: Text)
  // Only what uses it changed. An earlier release saved that as `preparation_changed` too.
  | portions_changed(name: Text)
  | preparation_renamed(before: Text, after: Text)
  | preparation_removed(name: Text)
  // `cook` is none if the batch was the person's own.
  | batch(step: BatchStep, preparation: Text, cook: Text?)
  | lost_cleared(preparation: Text, portions: Int)
