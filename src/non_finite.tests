import json

// Shows each stand-in as a question mark.
fn mended(line: Str) -> Text? {
  with_stand_ins(line).map(bytes => bytes.utf8_lossy().replace(" {stand_in} ", "?"))
}

expect mended(`[NaN,-1,Infinity, -Infinity]`) == `[?,-1,?, ?]`
expect mended(`NaN`) == `?`
expect mended(each("", `[1,null]`, `[nan,inf,Na]`, `"NaN"`, `"\"NaN"`, `"NaN\`)) is none
expect mended(`["\\",NaN,"\"",NaN]`) == `["\\",?,"\"",?]`

type Piece = quote | backslash | nan | infinity | letter
type Item = text(List<Piece>) | nan | infinity | minus_infinity | number(Int)

table spelling(piece: Piece) -> Str {
  :quote     => `"`
  :backslash => `\`
  :nan       => "NaN"
  :infinity  => "-Infinity"
  :letter    => "é"
}

fn written(item: Item, has_words: Bool) -> Text {
  match item {
    :text(pieces) => json.quote(pieces.map(piece => spelling(piece)).join(""))
    :number(number) => "{number}"
    :nan if has_words => "NaN"
    :infinity if has_words => "Infinity"
    :minus_infinity if has_words => "-Infinity"
    else => "?"
  }
}

test "every bare word becomes the stand-in, and nothing else changes" (items: List<Item>) {
  line = items.map(item => written(item, true)).join(",")
  expected = items.map(item => written(item, false)).join(",")
  expect mended(line) == if line == expected { none } else { some(expected) }
}
