import ./options { Options, Share }
import ./sketch { with_labels }

// Writes each flow as in "1>2 moved 3", with 0 for a missing side.
fn flows(before: Str, after: Str, options: Options = Options {}) -> Text {
  find_flows(with_labels(before), with_labels(after), options)
    .map(flow => "{flow.from else Label(0)}>{flow.to else Label(0)} {flow.kind.name} {flow.size}")
    .join(", ")
}

test "items that join or leave have flows too" {
  expect flows("1abc", "1abxy") == "0>1 joined 2, 1>0 left 1, 1>1 stayed 2"
  expect flows("", "") == ""
}

test "items between two groups that carry on have moved" {
  expect flows("1ab 2cde", "1a 2bcde") == "1>1 stayed 1, 1>2 moved 1, 2>2 stayed 3"
}

test "items are carried into a new group if they're half of it, apart from newcomers" {
  expect flows("1abcd", "1abc 2dx") == "0>2 joined 1, 1>1 stayed 3, 1>2 carried 1"
  expect flows("1abcd", "1abc 2dxy") == "0>2 joined 2, 1>1 stayed 3, 1>2 carried 1"
  expect flows("1ad 2bx", "1a 2b 3dx") == "1>1 stayed 1, 1>3 carried 1, 2>2 stayed 1, 2>3 carried 1"
  expect flows("1ad 2bxy", "1a 2b 3dxy") == "1>1 stayed 1, 1>3 moved 1, 2>2 stayed 1, 2>3 carried 2"
}

test "items are carried out of a group that ends if they're half of those that remain" {
  expect flows("1abc 2dx", "1abcd") == "1>1 stayed 3, 2>0 left 1, 2>1 carried 1"
  expect flows("1abc 2dxy", "1abcd") == "1>1 stayed 3, 2>0 left 2, 2>1 carried 1"
  expect flows("1a 2b 3dx", "1ad 2bx") == "1>1 stayed 1, 2>2 stayed 1, 3>1 carried 1, 3>2 carried 1"
  expect flows("1a 2b 3dxy", "1ad 2bxy") == "1>1 stayed 1, 2>2 stayed 1, 3>1 moved 1, 3>2 carried 2"
}

test "the link share says how large a part counts" {
  a_third = Options { link_share: Share(1, 3) }
  expect flows("1ad 2bxy", "1a 2b 3dxy", a_third)
    == "1>1 stayed 1, 1>3 carried 1, 2>2 stayed 1, 2>3 carried 2"
}

test "items that stick together don't move when the rest are swapped out" {
  expect flows("1abc", "2axy") == "0>2 joined 2, 1>0 left 2, 1>2 carried 1"
}

test "items that are shuffled into new groups have all moved" {
  found = find_flows(with_labels("1abc 2def 3ghi"), with_labels("4adg 5beh 6cfi"), Options {})
  expect found.size == 9 and found.all(flow => flow.kind == :moved)
}
