// Stored notebooks that couldn't be read. Each stays on offer until it's dismissed.
import page
import storage
import ./state { notebook_key }

// The notebook's slot copies a text that it can't read to this key, before it saves over it.
const unread_key = "{notebook_key}.unread"
const dismissed_key = "{notebook_key}.dismissed"

pub var texts = List<Text>()

live other_tabs = storage.watch(notebook_key, on.outside_change: look_again())

task follow_notebook {
  restart on state.is_unreadable

  look_again()
}

fn keys_of_copies() -> List<Text> {
  Storage.keys(:local).filter(it => it.starts_with(unread_key))
}

// The damaged text, while nothing has been saved over it.
fn in_the_slot() -> Text? {
  if state.is_unreadable { Storage.get(:local, notebook_key) } else { none }
}

fn look_again() {
  var found = Set.of(keys_of_copies().filter_map(key => Storage.get(:local, key)))
  if in_the_slot() is some(text) {
    found.add(text)

    // The next save would put this text in place of an earlier one that's still on offer.
    if Storage.get(:local, unread_key) is some(earlier) and earlier != text {
      if Storage.set(:local, "{unread_key}.{page.uuid()}", earlier) {
        _ = Storage.set(:local, unread_key, none)
      }
    }
  }

  @texts = found.keys()
}

// It may be all that's left of years of notes, so a slip of the mouse only puts it out of sight.
pub fn dismiss(text: Str) {
  if in_the_slot() == text { state.save_over_unreadable() }
  for key in keys_of_copies() {
    if Storage.get(:local, key) == text { _ = Storage.set(:local, key, none) }
  }

  _ = Storage.set(:local, dismissed_key, text)
  look_again()
}
