// The pairs of choices that don't work together.
import ./choices { Code, Part }
import ./rows { Combination }

// The lesser code comes first, so that a pair can only be written in one way.
pub data Pair { first: Code, second: Code } where first <= second

pub fn Pair.new(a: Code, b: Code) -> Pair {
  claim (result.first, result.second) == (a, b) or (result.first, result.second) == (b, a)

  if a <= b { Pair { first: a, second: b } } else { Pair { first: b, second: a } }
}

pub fn Pair.has(self, code: Code) -> Bool { @first == code or @second == code }

pub type Reason = Text where it.char_count() <= 200, "Keep the reason to 200 characters."
pub type Clashes = Map<Pair, Reason>

pub fn fit(clashes: Clashes, a: Code, b: Code) -> Bool { not clashes.has(Pair(a, b)) }

// No clashing pair is made of two of the combination's parts.
pub spec fn is_clash_free(clashes: Clashes, c: Combination) -> Bool {
  every pair, _ in clashes {
    every a: Part {
      every b: Part {
        a == b or c.code(a) != pair.first or c.code(b) != pair.second
      }
    }
  }
}

pub fn all_fit(clashes: Clashes, c: Combination) -> Bool {
  claim result == is_clash_free(clashes, c)

  fit(clashes, c.teeth, c.tape)
    and fit(clashes, c.teeth, c.slider)
    and fit(clashes, c.teeth, c.finish)
    and fit(clashes, c.tape, c.slider)
    and fit(clashes, c.tape, c.finish)
    and fit(clashes, c.slider, c.finish)
}
