// Every character up to U+FFFF, which takes in the scripts that cities are named in.
fn characters() -> List<Char> {
  List.filled_by(0x10000, code => Char.of(code)).filter_map(it => it)
}

test "no punctuation, symbol, space or invisible character tells two names apart" {
  for mark in characters() {
    if unicode.is_punctuation_or_symbol(mark)
        or unicode.is_default_ignorable(mark)
        or unicode.trim("{mark}").is_empty() {
      expect key("a{mark}b") == key("ab")
    }
  }
}

test "nor does a letter's case, or whether it's typed whole or in parts" {
  for letter in characters().filter(unicode.is_letter) {
    name = "{letter}"
    for other in [unicode.upper(name), unicode.lower(name), unicode.nfd(name)] {
      expect other == name or key(other) == key(name)
    }
  }
}
