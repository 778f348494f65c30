// Tests sketch a grouping as text. Each letter is an item, and each word is a group.
import ./grouping { Grouping }
import ./label { Label }

// One letter of a sketch, with its word and that word's position, counting from 0.
pub data Letter { item: Char, word: Text, position: Int }

pub fn letters(sketch: Str) -> List<Letter> {
  var found = List<Letter>()
  for position, word in sketch.words().list() {
    for item in word.chars { found.push(Letter { item, word, position }) }
  }

  found
}

// The groups are numbered from 0.
pub fn groups(sketch: Str) -> Map<Char, Int> {
  Map.of(letters(sketch), it => (it.item, it.position))
}

pub fn grouped(sketch: Str) -> Grouping<Char, Int> { Grouping.of_map(groups(sketch)) }

// The items are texts, and each group is named by its word.
pub fn grouped_by_word(sketch: Str) -> Grouping<Text, Text> {
  Grouping.of_rows(letters(sketch).map(it => ("{it.item}", it.word)))
}

// The groups are labeled from 1.
pub fn labeled(sketch: Str) -> Map<Char, Label> {
  Map.of_pairs(groups(sketch).map((item, position) => (item, Label(position + 1))))
}

// Each word starts with its label, as in "1ab 4cd".
pub fn with_labels(sketch: Str) -> Map<Char, Label> {
  Map.of(letters(sketch).filter(it => not it.item.is_digit()), it => {
    (it.item, Label(it.word[..1].to_int() else panic("a word starts with a digit")))
  })
}
