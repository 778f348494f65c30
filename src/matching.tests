import ./options { Share }
import ./sketch { groups, labeled }

// The labels of today's groups, in the order that they're written. New labels start at 10.
fn chosen(before: Str, today: Str, options: Options = Options {}) -> List<Int> {
  labels = choose_labels(labeled(before), Map(), groups(today), Label(10), options)
  List.filled_by(labels.size, group => Int(labels[group]))
}

test "labels follow the members, and not the numbers" {
  expect chosen("abc de f", "f cab ed") == [3, 1, 2]
}

test "new labels are given out in the order of the groups' least members" {
  expect chosen("", "xy zb ca") == [12, 11, 10]
  expect chosen("ab", "") == []
}

test "a label needs half of the old group, and half of the new one" {
  expect chosen("abcd", "ab") == [1] and chosen("abcde", "ab") == [10]
  expect chosen("ab", "abcd") == [1] and chosen("ab", "abcde") == [10]
}

test "each share can be set by itself" {
  may_grow = Options { new_share: Share(0, 1) }
  expect chosen("ab", "abcdefg", may_grow) == [1] and chosen("abcde", "ab", may_grow) == [10]
  strict = Options { old_share: Share(3, 4) }
  expect chosen("abcd", "abc d", strict) == [1, 10] and chosen("abc", "ab c", strict) == [10, 11]
}

fn any_overlap() -> Options { Options { old_share: Share(0, 1), new_share: Share(0, 1) } }

test "even a share of 0 takes one member in common" {
  expect chosen("ab", "cd", any_overlap()) == [10]
}

test "the largest overlap wins, and the loser may take its next best" {
  expect chosen("abcde", "ab cde", any_overlap()) == [10, 1]
  expect chosen("abcde f", "abf cde", any_overlap()) == [2, 1]
}

test "a tie goes to the closer match, then the older label, then the least member" {
  expect chosen("abcd", "abx cd") == [10, 1]
  expect chosen("cd ab", "abcd") == [1]
  expect chosen("abcd", "cb da") == [10, 1] and chosen("abcd", "da cb") == [1, 10]
}
