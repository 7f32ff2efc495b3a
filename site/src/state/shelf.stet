// Where in the browser the flipbook is kept.
import page { StorageArea }

pub const key = "flipbook"

// Only `:unsent` outlasts a browser that's killed. A book that an earlier version left in `:local`
// is moved there, or is used where it is if there's no room to copy it.
pub fn prepare() -> StorageArea {
  if Storage.get(:unsent, key) is none and Storage.get(:local, key) is some(text) {
    if not Storage.set(:unsent, key, text) { return :local }
    _ = Storage.set(:local, key, none)
  }

  :unsent
}
