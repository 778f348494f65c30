import ./flows { find_flows }
import ./options { Options }
import ./sketch { with_labels }

fn events(before: Str, after: Str) -> Text {
  flows = find_flows(with_labels(before), with_labels(after), Options {})
  find_events(flows).map(event => "{event}").join("; ")
}

test "groups continue when items switch sides" {
  expect events("1abc 2def", "1abf 2dec") == "1 continued; 2 continued"
}

test "a group splits, whether or not a part keeps its label" {
  expect events("1abcde", "1abc 2de") == "1 split into 1, 2"
  expect events("1abc", "2a 3b 4c") == "1 split into 2, 3, 4"
}

test "groups merge, whether or not one of their labels is kept" {
  expect events("1abc 2de", "1abcde") == "1, 2 merged into 1"
  expect events("1a 2b 3c", "4abc") == "1, 2, 3 merged into 4"
}

test "a part of a split can merge" {
  expect events("1abcdefg 2hi", "1abcd 3efghi") == "1 split into 1, 3; 1, 2 merged into 3"
}

test "a group appears when it's all newcomers, or strays from many others" {
  expect events("1abc", "1abc 2xy") == "1 continued; 2 appeared"
  expect events("1ax 2by 3cz", "1a 2b 3c 4xyz")
    == "1 continued; 2 continued; 3 continued; 4 appeared"
}

test "an item that goes off by itself is a split, even if newcomers join it" {
  expect events("1abc", each("1ab 2c", "1ab 2cxy")) == "1 split into 1, 2"
}

test "a group dissolves when it scatters or leaves" {
  expect events("1a 2b 3c 4xyz", "1ax 2by 3cz")
    == "1 continued; 2 continued; 3 continued; 4 dissolved"
  expect events("1ab", "") == "1 dissolved"
}

test "a group that outgrows its label is replaced" {
  expect events("1a", "2axy") == "1 was replaced by 2"
}
