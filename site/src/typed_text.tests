const names: List<Text> = ["Ann", "Ann Lee", "عمر", "عبد الرحمن"]

test "a phrase reads in the direction of most of its words, not counting names" {
  expect not is_right_to_left(
    each(
      "عمر is the forger",
      "عبد الرحمن lies",
      "عبد الرحمن's court",
      "I said שלום",
      "Ann!",
      "3?",
      "",
    ),
    names,
  )
  expect is_right_to_left(
    each("Ann هي المزورة", "Ann Lee كاذبة", "من المزور؟", "עמר זייף, OK?", "عمر!", "3 دراهم"),
    names,
  )
}

test "the longest name that's a whole word is set apart" {
  found = pieces("Annie, JoAnn وعمر: Ann Lee's or عمر", names)
  expect found.filter(piece => piece.is_name).map(piece => piece.text) == ["Ann Lee", "عمر"]
}

test "setting names apart loses no text" (parts: List<Text>) {
  text = parts.join(" ")
  expect pieces(text, parts).map(piece => piece.text).join("") == text
}
