// How much two groups have to overlap to count as related, and how long a label waits for its
// group.
import ./terms { reaches }

// A fraction from 0 to 1. It's exact, so that two of three members meet a share of two thirds.
pub type Share { pub readonly part: u32, pub readonly whole: u32 } where whole > 0 and part <= whole

pub data InvalidShare { part: Int, whole: Int }

pub InvalidShare is Shown {
  fn text(self) -> Text {
    "{@part}/{@whole} isn't a share: it must be from 0 to 1, with a whole of 1 to {u32.max_value()}"
  }
}

pub fn Share.new(part: Int, whole: Int) -> Share fails InvalidShare {
  claim succeeds == (0 <= part <= whole and 1 <= whole <= u32.max_value())
  claim if succeeds { result.part == part and result.whole == whole }

  if not (0 <= part <= whole and 1 <= whole <= u32.max_value()) {
    fail InvalidShare { part, whole }
  }

  Share { part: u32(part), whole: u32(whole) }
}

// Whether `count` members are at least this share of a group of `size`.
pub fn Share.is_met(self, count: Int, size: Int) -> Bool {
  claim result == (count * @whole >= size * @part)
  claim result == reaches(self, count, size)  // The same, for proofs that needn't multiply.

  i128(count) * i128(@whole) >= i128(size) * i128(@part)
}

const half = Share { part: 1, whole: 2 }

// A number of runs. `Allowance.of(n)` returns none for a negative one.
pub type Allowance = Int where it >= 0

// A number of items. `LinkSize.of(n)` returns none for one below 1.
pub type LinkSize = Int where it >= 1

pub data Options {
  // A label only passes to a group that has at least this share of the old group's members,
  old_share: Share = half,
  // and in which those members are at least this share.
  new_share: Share = half,
  // A group that ends is linked to each group that took at least this share of its members, and one
  // that starts is linked to each group that supplied it, not counting items that left or joined.
  // Links are what make splits and merges.
  link_share: Share = half,
  // How many runs in a row a label may miss and still return.
  allowance: Allowance = 0,
  // Groups with different labels aren't linked by fewer items than this, so a few strays have just
  // moved. Items that didn't switch sides, as in a plain split or merge, keep their link.
  least_link_size: LinkSize = 1,
}
