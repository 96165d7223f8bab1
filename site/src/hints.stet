// Tells a buyer what a choice doesn't go with, as far as the published rows show.
import ../../share/catalog { Catalog }
import ../../share/choices { Choice }
import ../../share/naming { Names }
import ../../share/picks { Picks }
import ./wording { joined_by }

pub type Hint = not_with(List<Choice>) | not_with_the_rest

pub fn Hint.words(self, names: Names) -> Text {
  match self {
    :not_with(others) => "Not with {joined_by("or", others.map(other => names.of(other.code)))}"
    :not_with_the_rest => "Not with your other picks"
  }
}

// `other` is picked for another part, and no zipper on offer has both it and `choice`.
spec fn rules_out(other: Choice, choice: Choice, picked: Picks, listing: Catalog) -> Bool {
  other.part != choice.part
    and picked.code(other.part) == other.code
    and not Picks {}
      .with_code(choice.part, choice.code)
      .with_code(other.part, other.code)
      .go_together(listing)
}

// If the other picks have a problem among themselves, a choice that has no share in it isn't
// blamed.
pub fn hint_for(choice: Choice, picked: Picks, listing: Catalog) -> Hint? {
  spec rest_can_be_ordered = picked.with_code(choice.part, none).go_together(listing)
  spec can_be_ordered = picked.with_code(choice.part, choice.code).go_together(listing)

  // Every pick that rules the choice out is named, and no other is ever named.
  claim match result {
    some(:not_with(named)) => not named.is_empty() and every other: Choice {
      named.has(other) == (listing.choices.has(other) and rules_out(other, choice, picked, listing))
    }
    else => every other in listing.choices { not rules_out(other, choice, picked, listing) }
  }

  claim if result is some(:not_with_the_rest) { rest_can_be_ordered }

  // A buyer is never put off a zipper that they could order, or led into a dead end unwarned.
  claim if can_be_ordered { result is none }
  claim if rest_can_be_ordered and not can_be_ordered { result is not none }

  alone = Picks {}.with_code(choice.part, choice.code)
  culprits = listing.choices.filter(other => {
    other.part != choice.part
      and picked.code(other.part) == other.code
      and alone.with_code(other.part, other.code).matches_in(listing) == 0
  })

  if not culprits.is_empty() { return :not_with(culprits) }

  rest_go_together = picked.with_code(choice.part, none).matches_in(listing) > 0
  if rest_go_together and picked.with_code(choice.part, choice.code).matches_in(listing) == 0 {
    return :not_with_the_rest
  }

  none
}
