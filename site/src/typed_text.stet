// Draws what people have typed, which may run from right to left. A browser would reorder it along
// with the words beside it, so a name always goes in a <bdi>, and longer text in one of these
// views.
import unicode

// A line of the page's own, in which each of these names keeps its place.
pub view WithNames(text: Str, names: [Text]) {
  for place, piece in pieces(text, names) key place {
    if piece.is_name { <bdi>{piece.text}</bdi> } else { {piece.text} }
  }
}

// A remark or a court's name, which may mention these people.
pub view Phrase(text: Str, names: [Text]) {
  <bdi dir={if is_right_to_left(text, names) { "rtl" } else { "ltr" }}>
    <WithNames text={text} names={names}/>
  </bdi>
}

data Piece { text: Text, is_name: Bool }

// A name only counts where it isn't part of a longer word.
fn pieces(text: Str, names: [Text]) -> List<Piece> {
  var found = List<Piece>(), plain = "", rest = text, is_in_word = false
  while not rest.is_empty() {
    if not is_in_word and name_at_start(rest, names) is some(name) {
      found.push(Piece { text: replace(edit plain, ""), is_name: false })
      found.push(Piece { text: name, is_name: true })
      rest = rest.trim_prefix(name)
    }

    if rest.next_char() is some(char) {
      plain.push_char(char)
      is_in_word = unicode.is_word_char(char)
    }
  }

  found.push(Piece { text: plain, is_name: false })
  found.filter(piece => not piece.text.is_empty())
}

fn name_at_start(text: Str, names: [Text]) -> Text? {
  fitting = names.filter(name => {
    var rest = text.strip_prefix(name) else return false
    rest.next_char().map(unicode.is_word_char) != true
  })

  copy fitting.max_by(name => name.size)
}

// A browser goes by the first letter, but a sentence in any language may begin with a name. So this
// goes by most of the other words, if there are any.
fn is_right_to_left(text: Str, names: [Text]) -> Bool {
  others = pieces(text, names).filter(it => not it.is_name).flat_map(it => initials(it.text))
  letters = if others.is_empty() { initials(text) } else { others }
  2 * letters.count(runs_leftward) > letters.size
}

// The first letter of each word that has one.
fn initials(text: Str) -> List<Char> {
  unicode.words(text).filter_map(word => copy word.char_list().first_where(unicode.is_letter))
}

// Unicode keeps these ranges for Hebrew, Arabic and the other scripts that run that way.
fn runs_leftward(letter: Char) -> Bool {
  letter is '\u{590}'..='\u{8ff}' | '\u{fb1d}'..='\u{fdff}' | '\u{fe70}'..='\u{fefc}'
    | '\u{10800}'..='\u{10fff}' | '\u{1e800}'..='\u{1efff}'
}
