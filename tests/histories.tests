// Makes the inputs for the tests that run over many nights.
import random
import regroup { Grouping, Options, Share }

// Each item's group, by the item's number, or none if it's absent.
pub type Night = List<Int?>

pub fn rows(night: Night) -> List<(Int, Int)> {
  var found = List<(Int, Int)>()
  for item, place in night {
    if place is some(group) { found.push((item, group)) }
  }

  found
}

pub fn grouping(night: Night) -> Grouping<Int, Int> { Grouping.of_map(Map.of_pairs(rows(night))) }

// Every way to group this many items, or some of them.
pub fn all_nights(item_count: Int) -> List<Night> {
  if item_count == 0 { return [[]] }
  var nights = List<Night>()
  for night in all_nights(item_count - 1) {
    nights.push(night + [none])
    for group in 0..=Set.of(night.filter_map(place => place)).size {
      nights.push(night + [some(group)])
    }
  }

  nights
}

expect all_nights(4).size == 52

// Each night differs from the last by a few splits, merges, moves, arrivals and departures.
pub fn random_nights(edit rng: random.Rng) -> List<Night> {
  var night: Night = List.filled_by(1 + rng.below(24), _ => some(rng.below(5)))
  var nights: List<Night> = [night]
  for _ in 0..7 {
    for _ in 0..rng.below(4) {
      (from, to, chance) = (random_place(edit rng), random_place(edit rng), 1 + rng.below(3))
      for edit place in night {
        if place == from and rng.below(3) < chance { place = to }
      }
    }

    nights.push(night)
  }

  nights
}

// The same few nights come round again and again, so that groups go missing and come back. Now and
// then a night has no items.
pub fn flickering_nights(edit rng: random.Rng) -> List<Night> {
  nights = random_nights(edit rng)
  empty: Night = List.filled(nights[0].size, none)
  List.filled_by(12, _ => if rng.below(6) == 0 { empty } else { nights[rng.below(nights.size)] })
}

// Unrelated groupings of a few items. They make many ties, and leave many labels that remember the
// same members.
pub fn tied_nights(edit rng: random.Rng) -> List<Night> {
  nights = all_nights(3 + rng.below(4))
  List.filled_by(40, _ => nights[rng.below(nights.size)])
}

fn random_place(edit rng: random.Rng) -> Int? {
  if rng.below(5) == 0 { none } else { rng.below(7) }
}

pub fn random_options(edit rng: random.Rng) -> Options {
  allowance = if rng.below(3) == 0 { 0 } else { 1 + rng.below(4) }
  least_link_size = if rng.below(2) == 0 { 1 } else { 2 + rng.below(4) }
  if rng.below(2) == 0 { return Options { allowance, least_link_size } }
  Options {
    old_share: Share(rng.below(7), 6),
    new_share: Share(rng.below(7), 6),
    link_share: Share(rng.below(7), 6),
    allowance,
    least_link_size,
  }
}
