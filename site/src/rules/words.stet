// The runs of letters in a text, in lower case.
pub fn words_of(text: Str) -> List<Text> {
  var spaced = ""
  for letter in text.lower_ascii().chars {
    spaced.push_char(if letter is 'a'..='z' { letter } else { ' ' })
  }

  spaced.words().list().map(word => "{word}")
}
