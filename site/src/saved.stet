// The one festival that's saved in this browser, as it stood on its latest morning.
import storage
import ./rules/festival { Festival }

live slot = storage.slot<Festival?>("festival", none)

// It's none if nothing is saved, or if what's saved can't be read as a morning.
pub live morning = if @slot.value is some(found) and found.is_morning() {
  some(found)
} else {
  none
}

pub fn keep(festival: Festival) { @slot.set(copy festival) }

pub fn discard() { @slot.set(none) }

// Another tab may have saved another festival meanwhile, and that one stays.
pub fn forget(festival: Festival) {
  if @morning?.number == festival.number { @slot.set(none) }
}
