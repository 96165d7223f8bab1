// Proves that the summary of an edition's losses leaves no zipper out, though it's made without the
// draft. That's so because nothing but a choice or a pair ever keeps a zipper out of a table.
import ../share/catalog { Catalog, each_is_listed_as_offered, zippers_of }
import ../share/choices { Part }
import ../share/losses { are_never_together, describes, has_a_line, summary }
import ../share/rows { Combination, once_if, times_offered }
import ./changes
import ./rulebook { Rulebook }
import ./typesetting { catalog_of, is_approved, is_ready }

// `State.rules` has it that every edition's table and changes are made in this way.
pub proof fn every_loss_is_counted(earlier: Rulebook, later: Rulebook, c: Combination) {
  spec is_lost = is_approved(earlier, c) and not is_approved(later, c)
  claim if catalog_of(earlier) returns before
      and catalog_of(later) returns after
      and changes.between(before, after) returns difference
      and summary(difference.lost, after) returns lines {
    // The list that each line counts in has each lost zipper once, and no other.
    zippers_of(difference.lost.rows).count_of(c) == once_if(is_lost)
      and (not is_lost or any line in lines { line.gone.is_in(c) })
  }

  (before, after) = (catalog_of(earlier), catalog_of(later))
  lost = changes.between(before, after).lost
  each_is_listed_as_offered(lost.rows, c)
  if not is_lost { return }
  approved_is_described(earlier, c)
  two_parts_rule_it_out(later, after, c)
  spec lines = summary(lost, after)
  prove every a: Part {
    every b: Part {
      if are_never_together(after, c, a, b) {
        any line in lines { line.gone.is_in(c) }
      }
    }
  } by {
    if are_never_together(after, c, a, b) { has_a_line(lost, after, c, a, b) }
  }
}

proof fn approved_is_described(book: Rulebook, c: Combination) {
  require is_approved(book, c)
  claim if catalog_of(book) returns table { describes(table, c) }

  table = catalog_of(book)
  prove times_offered(table.rows, c) > 0
  row = table.rows.first_where(it => it.offers(c)) else never
  prove every part: Part { row.cell(part).has(c.code(part)) }
}

proof fn two_parts_rule_it_out(book: Rulebook, table: Catalog, c: Combination) {
  require every other: Combination {
    times_offered(table.rows, other) == once_if(is_approved(book, other))
  }

  require not is_approved(book, c)
  claim any a: Part {
    any b: Part { are_never_together(table, c, a, b) }
  }

  // Either one of its choices isn't ready, or two of them clash.
  prove every a: Part {
    is_ready(book, a, c.code(a)) or are_never_together(table, c, a, a)
  }

  prove every pair, _ in book.clashes {
    every a: Part {
      every b: Part {
        if a != b and c.code(a) == pair.first and c.code(b) == pair.second {
          are_never_together(table, c, a, b)
        }
      }
    }
  }
}
