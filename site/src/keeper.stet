// The one evening that the browser keeps, which every tab shares.
import page
import router
import ./builder { HouseNumber }
import ./evening { Evening }
import ./kept { Opening }

const storage_key = "one-more-table-leaf/evening"

// How this tab's evening began. That's news until its table is next set down.
pub var opening = kept.opening(stored_text(), house_in_address())

// A stamp for each time that this evening's table was set down, the latest last.
var stamps = @opening.stamps()

// Whether a reload would bring back every trip that this evening has finished.
pub var is_kept = not @stamps.is_empty()

// A tab that's asleep doesn't hear the others, so it looks when it comes back too.
task watch_other_tabs {
  loop {
    await Window.wait_for(["storage", "visibilitychange", "pageshow"])
    look_again()
  }
}

fn look_again() {
  @is_kept = stored_stamp() is some(stamp) and @stamps.last() == stamp
}

// This names the evening's dinner too, which follows the last time that the table was set down.
pub fn latest_stamp() -> Text { @stamps.last() else panic("the table hasn't been set down") }

pub fn house_in_address() -> HouseNumber? { HouseNumber.of(try router.query("house")?.to_int()) }

fn stored_text() -> Text? { Storage.get(:local, storage_key) }

// Another tab may have written at any time, so this is read afresh before each change.
fn stored_stamp() -> Text? { kept.stamp_in(try stored_text()) }

// If storage is full or refused, play goes on.
fn store(text: Str?) {
  claim before Storage.set(_, key, _) { key == storage_key }

  _ = Storage.set(:local, storage_key, text)
}

// The table has just been set down, so this evening takes the place of any other.
pub fn keep(evening: Evening) {
  stamp = page.uuid()
  @stamps.push(stamp)
  @opening = :afresh
  store(kept.text_of(evening, stamp))
  look_again()
}

// The doorbell has rung or dinner is served, but another table may have been set down meanwhile.
pub fn update(evening: Evening) {
  look_again()
  if @is_kept and @stamps.last() is some(stamp) { store(kept.text_of(evening, stamp)) }
}

// What's kept may be from an earlier trip of this evening, if storage has filled up since.
pub fn forget() {
  if stored_stamp() is some(stamp) and @stamps.has(stamp) { store(none) }
  @stamps.clear()
  @is_kept = false
  @opening = :afresh
}

// Begins as the page does at this house's address.
pub fn open(number: HouseNumber) {
  @opening = kept.opening(stored_text(), number)
  @stamps = @opening.stamps()
  look_again()
}
