// Some JSON writers send a number that isn't finite as a bare word, which JSON doesn't allow.

// This is valid JSON, but it's too large for a float, so no field accepts it. A null wouldn't do,
// since a reading may be null.
pub const stand_in = "9e9999"

// Puts the stand-in for each bare NaN, Infinity and -Infinity, and leaves strings alone. Returns
// none if there's no such word. `json.make_strict` would also let comments and trailing commas
// through.
pub fn with_stand_ins(line: [u8]) -> List<u8>? {
  var mended = List<u8>(), copied = 0, at = 0, is_in_string = false
  while at < line.size {
    if line[at] == '"' { is_in_string = not is_in_string }
    if is_in_string {
      at += if line[at] == '\\' { 2 } else { 1 }
    } else if word_size(line[at..]) is some(size) {
      mended.extend(line[copied..at])
      mended.extend(" {stand_in} ")  // The spaces keep a sign or a digit from joining it.
      at += size
      copied = at
    } else {
      at += 1
    }
  }

  if copied == 0 { return none }
  mended.extend(line[copied..])
  mended
}

fn word_size(rest: [u8]) -> Size? {
  for word in ["NaN", "Infinity", "-Infinity"] {
    if rest.starts_with(word) { return word.size }
  }

  none
}
