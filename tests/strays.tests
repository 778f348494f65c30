// Stories with a least link size. A letter is an item, a word is a group, and "/" parts the runs.
import regroup { Grouping, Label, Options, Share }
import ./stories { play, play_with }

test "two strays in a group of newcomers have moved, and the group appeared" {
  story = play("abcd efgh / abc efg dhxyz", Options { least_link_size: 2 })
  expect "{story.run(2).events}" == "[1 continued, 2 continued, 3 appeared]"
  expect story.changes(2) == "moved [d 1>3, h 2>3], carried []"
  expect story.run(2).joined.map(member => member.item) == ["x", "y", "z"]
  expect story.lineage.ancestors(Label(3)).is_empty()
}

test "with a least link size of 1, they make two splits and a merge" {
  story = play("abcd efgh / abc efg dhxyz", Options { least_link_size: 1 })
  expect "{story.run(2).events}" == "[1 split into 1, 3, 2 split into 2, 3, 1, 2 merged into 3]"
  expect story.changes(2) == "moved [], carried [d 1>3, h 2>3]"
}

test "a group whose last members stray into others has dissolved" {
  story = play("abcd efg hij / aefg bhij", Options { least_link_size: 2 })
  expect "{story.run(2).events}" == "[1 dissolved, 2 continued, 3 continued]"
  expect story.changes(2) == "moved [a 1>2, b 1>3], carried []"
  expect story.run(2).left.map(member => member.item) == ["c", "d"]
  expect story.run(2).retired == [Label(1)] and story.lineage.status(Label(1)) == :retired
  expect story.lineage.successors(Label(1), as_of_run: 1).is_empty()
}

test "exactly the least link size is enough" {
  enough = play("abcdef ghijkl / abcd ghij efkl", Options { least_link_size: 2 })
  expect "{enough.run(2).events}" == "[1 split into 1, 3, 2 split into 2, 3, 1, 2 merged into 3]"
  expect enough.changes(2) == "moved [], carried [e 1>3, f 1>3, k 2>3, l 2>3]"

  too_few = play("abcdef ghijkl / abcd ghij efkl", Options { least_link_size: 3 })
  expect "{too_few.run(2).events}" == "[1 continued, 2 continued, 3 appeared]"
  expect too_few.changes(2) == "moved [e 1>3, f 1>3, k 2>3, l 2>3], carried []"
}

test "each pair of groups is judged by itself" {
  story = play("abcdef gh ijkl / abcd efg hijkl", Options { least_link_size: 2 })
  expect story.labels("efg") == [4]
  expect "{story.run(2).events}" == "[1 split into 1, 4, 2 dissolved, 3 continued]"
  expect story.changes(2) == "moved [g 2>4, h 2>3], carried [e 1>4, f 1>4]"
  expect story.lineage.ancestors(Label(4)) == [Label(1)]
}

test "a label that passes links its groups, however small they are" {
  story = play("ab c / c ab", Options { least_link_size: each(100, Int.max_value()) })
  expect story.run(2).is_unchanged() and "{story.run(2).events}" == "[1 continued, 2 continued]"
}

test "a label that returns counts as new" {
  story =
    play("abcd efgh xyz / abcd efgh / abc efg dhxyz", Options { least_link_size: 2, allowance: 1 })
  expect story.labels("dhxyz") == [3] and story.run(3).returned == [Label(3)]
  expect "{story.run(3).events}" == "[1 continued, 2 continued, 3 appeared]"
  expect story.changes(3) == "moved [d 1>3, h 2>3], carried []"
}

test "the links of earlier runs stay as they were recorded" {
  options = [1, 1, 100].map(least_link_size => Options { least_link_size })
  story = play_with("abcd efgh / abc efg dhxyz / abc efg dhxyz", options)
  expect story.run(3).is_unchanged()
  expect story.lineage.ancestors(Label(3)) == [Label(1), Label(2)]
}

test "with a link share of 0, every shared item makes a link, unless they're too few" {
  sketch = "abc def ghi / adg beh cfi"
  any_share = Options { link_share: Share(0, 1) }
  all_nine = "a 1>4, b 1>5, c 1>6, d 2>4, e 2>5, f 2>6, g 3>4, h 3>5, i 3>6"
  linked = play(sketch, any_share)
  expect linked.labels("adg beh cfi") == [4, 5, 6]
  expect "{linked.run(2).events}"
    == "[1 split into 4, 5, 6, 2 split into 4, 5, 6, 3 split into 4, 5, 6, "
      + "1, 2, 3 merged into 4, 1, 2, 3 merged into 5, 1, 2, 3 merged into 6]"
  expect linked.changes(2) == "moved [], carried [{all_nine}]"

  too_few = play(sketch, Options { ..any_share, least_link_size: 2 })
  expect "{too_few.run(2).events}"
    == "[1 dissolved, 2 dissolved, 3 dissolved, 4 appeared, 5 appeared, 6 appeared]"
  expect too_few.changes(2) == "moved [{all_nine}], carried []"
}

test "compare finds two strays among thousands" {
  yesterday = List.filled_by(3000, item => (item, item / 1000))
  today = List.filled_by(4000, item => (item, if item is 0 | 1000 { 3 } else { item / 1000 }))
  options = Options { least_link_size: 2 }
  report = regroup.compare(Grouping.of_rows(yesterday), Grouping.of_rows(today), options).report
  expect "{report.events}" == "[1 continued, 2 continued, 3 continued, 4 appeared]"
  expect report.moved.map(move => move.item) == [0, 1000] and report.carried.is_empty()
}

// In the rest, rule 6 in NOTES.md outranks the least link size.
test "nobody moves in a plain split, however small" {
  story = play(each("abcd / abc d", "abcd / abc dxyz"), Options { least_link_size: 3 })
  expect "{story.run(2).events}" == "[1 split into 1, 2]"
  expect story.changes(2) == "moved [], carried [d 1>2]"
}

test "nobody moves in a plain merge, however small" {
  story = play(each("abc d / abcd", "abc dxyz / abcd"), Options { least_link_size: 3 })
  expect "{story.run(2).events}" == "[1, 2 merged into 1]"
  expect story.changes(2) == "moved [], carried [d 2>1]"
}

test "nobody moves because others cost their group its label" {
  options = Options { least_link_size: 3 }
  expect "{play("abc / axy", options).run(2).events}" == "[1 was replaced by 2]"
  expect play("abc defg / abg cdef", options).changes(2) == "moved [c 1>2, g 2>1], carried []"
  expect play(each("abc defg / abgxyz cdef", "abcxyz defg / abg cdef"), options).changes(2)
    == "moved [c 1>2, g 2>3], carried [a 1>3, b 1>3]"
}

test "newcomers can hide a real change of sides, whatever the least link size" {
  plain = play("ab cd / ac bd", Options { least_link_size: 10 })
  expect "{plain.run(2).events}" == "[1 continued, 2 continued]"
  expect plain.changes(2) == "moved [b 1>2, c 2>1], carried []"

  hidden = play("ab cd / acxyz bdpqr", Options { least_link_size: each(10, Int.max_value()) })
  expect hidden.labels("acxyz bdpqr") == [3, 4]
  expect "{hidden.run(2).events}"
    == "[1 split into 3, 4, 2 split into 3, 4, 1, 2 merged into 3, 1, 2 merged into 4]"
  expect hidden.changes(2) == "moved [], carried [a 1>3, b 1>4, c 2>3, d 2>4]"
}
