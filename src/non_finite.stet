// Some JSON writers send a number that isn't finite as a bare word, which JSON doesn't allow.
// This reads past such words, so that what held one can be rejected by itself, and named.
import json { Json }

// This is valid JSON, but it's too large for a float, so no field accepts it. A null wouldn't do,
// since a reading may be null.
const stand_in = "9e9999"

// Returns none if the line has no bare word, or has one outside a RawJson, or has any other fault.
// A RawJson keeps its words in a form that the next two functions know.
pub fn decode<T: Json + Owned>(line: [u8]) -> T? {
  json.decode_strict<T>(try with_stand_ins(line)) catch _ { return none }
}

pub fn was_bare_word(raw: Str) -> Bool { raw == stand_in }

// Returns whether it was at a bare word that decoding `raw` failed.
pub fn is_at_bare_word(error: json.Error, raw: Str) -> Bool {
  error.offset is some(at) and raw.bytes[at..].starts_with(stand_in)
}

// Puts the stand-in for each bare NaN, Infinity and -Infinity, and leaves strings alone. Returns
// none if there's no such word. `json.make_strict` would also let comments and trailing commas
// through.
fn with_stand_ins(line: [u8]) -> List<u8>? {
  var mended = List<u8>(), copied = 0, at = 0, is_in_string = false
  while at < line.size {
    if line[at] == '"' { is_in_string = not is_in_string }
    if is_in_string {
      at += if line[at] == '\\' { 2 } else { 1 }
    } else if word_size(line[at..]) is some(size) {
      mended.extend(line[copied..at])
      mended.extend(" {stand_in} ")  // The spaces keep a sign or a digit from joining it.
      at += size
      copied = at
    } else {
      at += 1
    }
  }

  if copied == 0 { return none }
  mended.extend(line[copied..])
  mended
}

fn word_size(rest: [u8]) -> Size? {
  for word in ["NaN", "Infinity", "-Infinity"] {
    if rest.starts_with(word) { return word.size }
  }

  none
}
