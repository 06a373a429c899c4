import text_search
import unicode

pub type Name = Text where not it.is_blank(), "This can't be left blank."

// Returns what was typed without the space round it, or none if that leaves nothing.
pub fn read(typed: Str) -> Name? { Name.of(unicode.trim(typed)) }

// Two spellings have the same key if they differ only in case, accents, spaces or punctuation, as
// "São Paulo" and "sao-paulo" do.
pub fn key(name: Str) -> Text {
  var letters = ""

  // The search's folding takes off accents, but doesn't know every script's capitals or the parts
  // of its letters.
  for letter in text_search.fold(unicode.nfd(unicode.fold_full(name))).chars {
    if not is_ignored(letter) { letters.push_char(letter) }
  }

  letters
}

// Unicode calls ʿ and ʾ letters, though they stand in for apostrophes.
fn is_ignored(letter: Char) -> Bool {
  // Looking up a category is slow, and a list of films compares a great many names.
  if letter is 'a'..='z' { return false }

  letter.is_space()
    or unicode.is_punctuation_or_symbol(letter)
    or letter is 'ʿ' | 'ʾ'
    or unicode.is_default_ignorable(letter)
}

expect key("São  Paulo ") == key("sao-paulo")
expect key("St. John’s") == key("St John's")
expect key("東京") != key("京都")
expect read("\u{a0} ") is none
