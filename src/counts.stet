// How many useful and unwanted posts something was seen in.
import json { Json }

pub type Verdict = useful | unwanted
pub Verdict is Json

pub data Counts { useful: Size = 0, unwanted: Size = 0 }
pub Counts is Json

pub fn Counts.sum(self) -> Int { @useful + @unwanted }

pub fn Counts.plus(self, other: Counts) -> Counts {
  Counts { useful: @useful + other.useful, unwanted: @unwanted + other.unwanted }
}

// Returns the counts after one post's mark has changed. None stands for a post with no mark.
pub fn Counts.remarked(self, from: Verdict?, to: Verdict?) -> Counts {
  Counts {
    useful: @useful - one_if(from == :useful) + one_if(to == :useful),
    unwanted: @unwanted - one_if(from == :unwanted) + one_if(to == :unwanted),
  }
}

fn one_if(condition: Bool) -> Int {
  if condition { 1 } else { 0 }
}
