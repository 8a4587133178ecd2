// How many useful and unwanted posts something was seen in.
import json { Json }

pub type Verdict = useful | unwanted
pub Verdict is Json

pub data Counts { useful: Size = 0, unwanted: Size = 0 }
pub Counts is Json

pub fn Counts.sum(self) -> Int { @useful + @unwanted }

// Counts that can have a fraction. Two places hold any whole percentage of a count exactly.
pub type Hundredths = Decimal(2)
pub type Amount = Hundredths where it >= 0

pub data Weighted { useful: Amount = 0, unwanted: Amount = 0 }

pub type Percent = Int where 0 <= it <= 100

pub fn Counts.weighted(self, weight: Percent) -> Weighted {
  Weighted { useful: Amount.units(@useful * weight), unwanted: Amount.units(@unwanted * weight) }
}

pub fn Counts.in_full(self) -> Weighted { @weighted(100) }

pub fn Weighted.plus(self, other: Weighted) -> Weighted {
  Weighted { useful: @useful + other.useful, unwanted: @unwanted + other.unwanted }
}

// A Decimal would be written with both of its places, as 2.00 or 2.90 for 2 or 2.9.
pub data Written is Json { useful: json.Number, unwanted: json.Number }

pub Weighted is StandIn {
  fn stand_in(self) -> Written {
    Written { useful: shortest(@useful), unwanted: shortest(@unwanted) }
  }

  fn from_stand_in(take value: Written) -> Weighted? {
    Weighted {
      useful: try Amount.of(try Hundredths.read(value.useful.source)),
      unwanted: try Amount.of(try Hundredths.read(value.unwanted.source)),
    }
  }
}

fn shortest(amount: Amount) -> json.Number {
  // Most counts are whole, and a page can have millions, so this is worth a quicker way.
  if amount.units % 100 == 0 { return json.Number.from_int(amount.units / 100) }
  json.Number.of(amount.text().without_trailing_zeros()) else panic("a Decimal is a JSON number")
}

// Returns the counts after one post's mark has changed. None stands for a post with no mark.
pub fn Counts.remarked(self, from: Verdict?, to: Verdict?) -> Counts {
  Counts {
    useful: @useful - one_if(from == :useful) + one_if(to == :useful),
    unwanted: @unwanted - one_if(from == :unwanted) + one_if(to == :unwanted),
  }
}

// Says that one post has left the count for `from`, and joined the count for `to`.
pub spec fn is_moved(before: Counts, after: Counts, from: Verdict?, to: Verdict?) -> Bool {
  (useful, unwanted) = (after.useful - before.useful, after.unwanted - before.unwanted)
  match (from, to) {
    (none, some(:useful)) => useful == 1 and unwanted == 0
    (none, some(:unwanted)) => useful == 0 and unwanted == 1
    (some(:useful), none) => useful == -1 and unwanted == 0
    (some(:unwanted), none) => useful == 0 and unwanted == -1
    (some(:useful), some(:unwanted)) => useful == -1 and unwanted == 1
    (some(:unwanted), some(:useful)) => useful == 1 and unwanted == -1
    else => after == before
  }
}

fn one_if(condition: Bool) -> Int {
  if condition { 1 } else { 0 }
}
