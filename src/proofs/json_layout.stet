// Why spaces beside JSON's punctuation, outside its strings, don't change what it means.
//
// Throughout, `text[i]` has been moved to `spaced[positions[i]]`, and one more position marks the
// end. The lemmas follow JSON's grammar through the two texts side by side.
part of json_layout

spec fn place_at(text: [u8], at: Int) -> Place {
  decreases at

  if 0 < at <= text.size { place_after(place_at(text, at - 1), text[at - 1]) } else { :outside }
}

spec fn is_punctuation(byte: Int) -> Bool { byte is '[' | ']' | '{' | '}' | ',' | ':' }

spec fn allows_space_before(text: [u8], at: Int) -> Bool {
  place_at(text, at) is :outside
    and (is_punctuation(byte_at(text, at - 1)) or is_punctuation(byte_at(text, at)))
}

// Where the bytes before `text[at]` end, once they've been moved.
spec fn end_before(positions: [Int], at: Int) -> Int {
  if 0 < at <= positions.size { positions[at - 1] + 1 } else { 0 }
}

spec fn is_blank(text: [u8], from: Int, to: Int) -> Bool {
  every at in from..to { byte_at(text, at) is ' ' | '\n' }
}

spec fn is_moved(text: [u8], spaced: [u8], positions: [Int], at: Int) -> Bool {
  start = end_before(positions, at)
  0 <= at < positions.size
    and 0 <= start <= positions[at]
    and byte_at(spaced, positions[at]) == byte_at(text, at)
    and is_blank(spaced, start, positions[at])
    and (start == positions[at] or allows_space_before(text, at))
}

spec fn is_spaced(text: [u8], spaced: [u8], positions: [Int]) -> Bool {
  positions.size == text.size + 1
    and positions[text.size] == spaced.size
    and every at in 0..=text.size { is_moved(text, spaced, positions, at) }
}

proof fn blanks_are_skipped(text: [u8], from: Int, to: Int) {
  require from <= to, is_blank(text, from, to)
  claim skip_space(text, from) == skip_space(text, to)
  decreases to - from

  if from < to { blanks_are_skipped(text, from + 1, to) }
}

proof fn same_next_token(text: [u8], spaced: [u8], positions: [Int], at: Int) {
  require is_spaced(text, spaced, positions), 0 <= at <= text.size, place_at(text, at) is :outside
  claim skip_space(spaced, end_before(positions, at)) == positions[skip_space(text, at)]
  claim place_at(text, skip_space(text, at)) is :outside
  claim byte_at(spaced, positions[skip_space(text, at)]) == byte_at(text, skip_space(text, at))
  decreases text.size - at

  blanks_are_skipped(spaced, end_before(positions, at), positions[at])
  if skip_space(text, at) > at { same_next_token(text, spaced, positions, at + 1) }
}

proof fn token_is_copied(text: [u8], spaced: [u8], positions: [Int], from: Int, to: Int) {
  require is_spaced(text, spaced, positions), 0 <= from < to <= text.size
  require every at in from + 1..to { not allows_space_before(text, at) }
  claim end_before(positions, to) == positions[from] + to - from
  claim grammar.is_copied(text, from, to, spaced, positions[from] - from)
  decreases to

  if to > from + 1 { token_is_copied(text, spaced, positions, from, to - 1) }
}

proof fn plain_bytes_keep_place(text: [u8], from: Int, to: Int) {
  require 0 <= from <= to <= text.size, place_at(text, from) is not :after_backslash
  require every at in from..to { byte_at(text, at) is not '"' | '\\' }
  claim every at in from..=to { place_at(text, at) == place_at(text, from) }
  decreases to

  if to > from { plain_bytes_keep_place(text, from, to - 1) }
}

// `place_after` agrees with the grammar about where a string ends.
proof fn string_is_followed(text: [u8], from: Int) {
  require place_at(text, from) is :in_string, string_end(text, from) >= 0
  claim every at in from..string_end(text, from) { place_at(text, at) is not :outside }
  claim place_at(text, string_end(text, from)) is :outside
  decreases text.size - from

  if grammar.string_continues(text, from) {
    string_is_followed(text, from + grammar.char_width(text, from))
  }
}

proof fn same_string(text: [u8], spaced: [u8], positions: [Int], at: Int) {
  spec end = string_end(text, at + 1)

  require is_spaced(text, spaced, positions), place_at(text, at) is :outside
  require byte_at(text, at) == '"', end >= 0

  claim string_end(spaced, positions[at] + 1) == end_before(positions, end)
  claim grammar.string_rest(spaced, positions[at] + 1) == grammar.string_rest(text, at + 1)
  claim place_at(text, end) is :outside

  string_is_followed(text, at + 1)
  token_is_copied(text, spaced, positions, at, end)
  grammar.copied_string_ends_alike(text, at + 1, end, spaced, positions[at] - at)
}

// Whether the value at `text[at]` is found at its new position too, and ends at the same byte.
spec fn is_same_value(text: [u8], spaced: [u8], positions: [Int], at: Int) -> Bool {
  0 <= at < positions.size
    and value_end(spaced, positions[at]) == end_before(positions, value_end(text, at))
    and value_end(spaced, positions[at]) >= 0
    and meaning.value_at(spaced, positions[at]) == meaning.value_at(text, at)
    and place_at(text, value_end(text, at)) is :outside
}

// A word is a number, true, false or null.
proof fn word_is_plain(text: [u8], from: Int) {
  require value_end(text, from) >= 0, byte_at(text, from) is not '"' | '[' | '{'
  claim every at in from..value_end(text, from) {
    byte_at(text, at) is '0'..='9' | 'a'..='z' | 'E' | '.' | '+' | '-'
  }

  prove every start in 0..=text.size {
    every at in start..grammar.skip_digits(text, start) { '0' <= byte_at(text, at) <= '9' }
  }
}

proof fn same_word(text: [u8], spaced: [u8], positions: [Int], at: Int) {
  require is_spaced(text, spaced, positions), place_at(text, at) is :outside
  require value_end(text, at) >= 0, byte_at(text, at) is not '"' | '[' | '{'
  claim is_same_value(text, spaced, positions, at)

  end = value_end(text, at)
  word_is_plain(text, at)
  plain_bytes_keep_place(text, at, end)
  token_is_copied(text, spaced, positions, at, end)

  // What follows a number is a space or the byte that followed it before, so it can't go on.
  copied_to = if positions[end] == end_before(positions, end) { end + 1 } else { end }
  grammar.copied_value_ends_alike(text, at, copied_to, spaced, positions[at] - at)
  prove spaced[positions[at]..end_before(positions, end)] == text[at..end]
}

proof fn same_value(text: [u8], spaced: [u8], positions: [Int], at: Int) {
  require is_spaced(text, spaced, positions), place_at(text, at) is :outside
  require value_end(text, at) >= 0
  claim is_same_value(text, spaced, positions, at)
  decreases 2 * (text.size - at)

  if grammar.opens_container(text, at) {
    same_next_token(text, spaced, positions, at + 1)
    first = skip_space(text, at + 1)
    close: Int = if text[at] == '[' { ']' } else { '}' }
    if byte_at(text, first) != close { same_items(text, spaced, positions, first, close) }
  } else if text[at] == '"' {
    same_string(text, spaced, positions, at)
  } else {
    same_word(text, spaced, positions, at)
  }
}

proof fn same_name(text: [u8], spaced: [u8], positions: [Int], at: Int) {
  spec start = grammar.member_value_start(text, at, '}')

  require is_spaced(text, spaced, positions), place_at(text, at) is :outside, start >= 0

  claim start <= text.size and place_at(text, start) is :outside
  claim grammar.member_value_start(spaced, positions[at], '}') == positions[start]
  claim grammar.string_rest(spaced, positions[at] + 1) == grammar.string_rest(text, at + 1)

  same_string(text, spaced, positions, at)
  same_next_token(text, spaced, positions, string_end(text, at + 1))
  same_next_token(text, spaced, positions, skip_space(text, string_end(text, at + 1)) + 1)
}

proof fn same_items(text: [u8], spaced: [u8], positions: [Int], at: Int, close: Int) {
  spec end = container_end(text, at, close)

  require is_spaced(text, spaced, positions), place_at(text, at) is :outside
  require close is ']' | '}', end >= 0

  claim container_end(spaced, positions[at], close) == end_before(positions, end)
  claim container_end(spaced, positions[at], close) >= 0
  claim place_at(text, end) is :outside
  claim if close == ']' {
    meaning.items_from(spaced, positions[at]) == meaning.items_from(text, at)
  } else {
    meaning.members_from(spaced, positions[at]) == meaning.members_from(text, at)
  }

  decreases 2 * (text.size - at) + 1

  prove is_moved(text, spaced, positions, at)
  if close == '}' { same_name(text, spaced, positions, at) }
  start = grammar.member_value_start(text, at, close)
  same_value(text, spaced, positions, start)
  same_next_token(text, spaced, positions, value_end(text, start))
  next = skip_space(text, value_end(text, start))
  if byte_at(text, next) == ',' {
    same_next_token(text, spaced, positions, next + 1)
    same_items(text, spaced, positions, skip_space(text, next + 1), close)
  }
}

proof fn spacing_keeps_value(text: [u8], spaced: [u8], positions: [Int]) {
  require is_spaced(text, spaced, positions)
  claim if meaning.value_of(text) is not none { meaning.value_of(spaced) == meaning.value_of(text) }

  start = skip_space(text, 0)
  if value_end(text, start) >= 0 {
    same_next_token(text, spaced, positions, 0)
    same_value(text, spaced, positions, start)
    same_next_token(text, spaced, positions, value_end(text, start))
  }
}
