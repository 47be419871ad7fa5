// The code that a teacher writes on the board, with which pupils join a class.

// This leaves out what's easily mistaken, such as O and 0, and vowels, which could spell a word.
const alphabet = "BCDFGHJKMNPQRTVWXYZ346789"

pub fn generate() -> Text {
  var code = ""
  for _ in 0..9 { code.push(alphabet[Random.below(alphabet.size)]) }
  tidy(code)
}

// Writes a code the way that it's saved, whatever its case, spaces and hyphens.
pub fn tidy(typed: Str) -> Text {
  letters = typed.upper_ascii().replace("-", "").replace(" ", "")
  letters.bytes.chunks(3).map(group => group.utf8_lossy()).join("-")
}

expect tidy(" bcd fg-h346") == "BCD-FGH-346"
