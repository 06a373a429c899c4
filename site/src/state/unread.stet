// Saved work that couldn't be read, which is kept until it's dismissed.
import ./saving { store_key }

// Before the slot saves over a text that it can't read, it copies that to a key which starts so.
const set_aside = "{store_key}.unread"

// Each such text, once.
pub var texts = stored_texts()

fn keys() -> List<Text> {
  is_unreadable = saving.is_saved_text_unreadable()
  Storage.keys(:unsent)
    .filter(key => key.starts_with(set_aside) or (key == store_key and is_unreadable))
}

fn stored_texts() -> List<Text> {
  var found = List<Text>()
  for key in keys() {
    if Storage.get(:unsent, key) is some(text) and not found.has(text) { found.push(text) }
  }

  found
}

pub fn look_again() { @texts = stored_texts() }

// Deletes just the texts that the warning offered, whatever another tab has saved meanwhile.
pub fn dismiss() {
  for key in keys() {
    if Storage.get(:unsent, key) is some(text) and @texts.has(text) {
      _ = Storage.set(:unsent, key, none)
    }
  }

  // The old work may have left no room to save the new.
  saving.try_again()
  saving.catch_up()
  look_again()
}
