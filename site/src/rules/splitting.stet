// Splits typed months, and the names of files, companies and subjects, into words to compare.

// The range is from Unicode's hyphen to its horizontal bar, with the en and em dashes between.
pub fn is_dash(c: Char) -> Bool { c is '-' | '‐'..='―' }

// This is a rough test, which keeps "Société" and names in other scripts whole. The accented
// letters begin at 'À', after signs such as « and the no-break space. All that follows counts as a
// letter, except the punctuation that names often have. That's from '‐' to '›', and takes in the
// dashes, the curly quotes, the bullet and the ellipsis.
fn is_in_word(c: Char) -> Bool {
  c is 'a'..='z' | '0'..='9' or (c >= 'À' and c is not '‐'..='›')
}

// The runs of letters and digits, with A to Z in lower case. Each dash is kept too, since it may
// join the ends of a range, and is written "-".
pub fn words_and_dashes(text: Str) -> List<Text> {
  var spaced = ""
  for c in text.lower_ascii().chars {
    if is_dash(c) {
      spaced.add(" - ")
    } else {
      spaced.push_char(if is_in_word(c) { c } else { ' ' })
    }
  }

  spaced.words().map(word => copy word)
}

pub fn words_alone(text: Str) -> List<Text> { words_and_dashes(text).filter(word => word != "-") }
