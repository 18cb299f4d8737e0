test "a text's words are in lower case, with one space between them" (parts: List<Text>) {
  text = parts.join(each("", " ", "-", "_ -"))
  words = text.split_in(ascii_set(" -_")).filter(word => not word.is_empty())
  expect as_words(text) == words.join(" ").lower_ascii()
}
