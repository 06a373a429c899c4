import text_search
import unicode

pub type Name = Text where not it.is_blank(), "This can't be left blank."

// Returns what was typed without the space round it, or none if that leaves nothing.
pub fn read(typed: Str) -> Name? { Name.of(unicode.trim(typed)) }

// Two spellings have the same key if they differ only in case, accents, spaces or punctuation, as
// "São Paulo" and "sao-paulo" do.
pub fn key(name: Str) -> Text {
  var letters = ""
  for letter in text_search.fold(name).chars {
    if not is_ignored(letter) { letters.push_char(letter) }
  }

  letters
}

// Folding has made most hyphens and apostrophes plain, but not the marks that often stand in for an
// apostrophe, or the invisible ones that come with pasted text.
fn is_ignored(letter: Char) -> Bool {
  letter.is_space()
    or letter is '-' | '.' | ',' | '\'' | '’' | '´' | '`' | 'ʿ' | 'ʾ'
    or unicode.is_default_ignorable(letter)
}

expect key("São  Paulo ") == key("sao-paulo")
expect key("St. John’s") == key("St John's")
expect key("東京") != key("京都")
expect read("\u{a0} ") is none
