// The code that a leader reads out, or puts on the wall, for the team to join with.

// These leave out I, L, O, 0 and 1, which are easy to mistake for each other. Eight of them make
// nearly a trillion codes, which is too many to guess.
const alphabet = "ABCDEFGHJKMNPQRSTUVWXYZ23456789"

pub fn random() -> Text {
  letters = List.filled_by(8, _ => Char(alphabet[Random.below(alphabet.size)]))
  tidy(letters.map(letter => "{letter}").join(""))
}

// Writes a code as it's saved and shown, whatever its case, spaces and hyphens.
pub fn tidy(typed: Str) -> Text {
  var code = ""
  for letter in typed.upper_ascii().chars {
    if letter == '-' or letter.is_space() { continue }
    if code.size == 4 { code.push('-') }
    code.push_char(letter)
  }

  code
}

expect tidy(each("KQ7M-2X9D", " kq7m 2x9d\n", "kq7m2x9d")) == "KQ7M-2X9D"
