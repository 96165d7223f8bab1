// A slow model of the summary of losses, which works on lists of order codes.
import ../../share/losses { Gone }

pub fn split_order_code(order_code: Str) -> List<Text> {
  order_code.split('-').list().map(code => Text(code))
}

// Goes through two lists of order codes, and gives the codes of each line, with its count.
pub fn plain_summary(earlier: [Text], later: [Text]) -> List<(List<Text>, Int)> {
  offered = later.map(it => split_order_code(it))
  var counts = Map<List<Text>, Int>()
  for zipper in earlier.filter(it => not later.has(it)).map(it => split_order_code(it)) {
    kept = zipper.filter(code => offered.any(it => it.has(code)))
    for code in zipper {
      if not kept.has(code) { counts.get_or_insert([code], 0) += 1 }
    }

    for at, one in kept {
      for other in kept[at + 1..] {
        if offered.any(it => it.has(one) and it.has(other)) { continue }
        counts.get_or_insert([one, other], 0) += 1
      }
    }
  }

  counts.map((codes, count) => (codes, count))
}

// A real line's codes, to compare with the model's.
pub fn codes_in_line(gone: Gone) -> List<Text> { gone.choices().map(choice => Text(choice.code)) }
