// Tests sketch a grouping as text. Each letter is an item, and each word is a group.
import ./label { Label }

// The groups are numbered from 0.
pub fn groups(sketch: Str) -> Map<Char, Int> {
  var group_of = Map<Char, Int>()
  for position, word in sketch.words().list() {
    for item in word.chars { group_of[item] = position }
  }

  group_of
}

// The groups are labeled from 1.
pub fn labeled(sketch: Str) -> Map<Char, Label> {
  Map.of_pairs(groups(sketch).map((item, position) => (item, Label(position + 1))))
}

// Each word starts with its label, as in "1ab 4cd".
pub fn with_labels(sketch: Str) -> Map<Char, Label> {
  var labels = Map<Char, Label>()
  for word in sketch.words() {
    label = Label(word[..1].to_int() else panic("a word starts with a digit"))
    for item in word[1..].chars { labels[item] = label }
  }

  labels
}
