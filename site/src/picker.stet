// The choices of one part, for a buyer to pick from.
import ../../share/catalog { Catalog }
import ../../share/choices { Choice, Part }
import ./picks { Picks }
import ./pictures { Swatch }

pub view Picker(part: Part, listing: Catalog, picked: Picks, on.pick: Picks) {
  <fieldset aria-label={part.label}>
    <legend>{part.label}</legend>
    for choice in listing.choices if choice.part == part {
      is_picked = picked.code(part) == choice.code
      <Option
        choice={choice}
        is_picked={is_picked}
        hint={hint_for(choice, picked, listing)}
        on.press={on.pick(picked.with_code(part, if is_picked { none } else { choice.code }))}
      />
    }
  </fieldset>
}

// Says what the choice doesn't go with, as far as the published rows show. If the other picks have
// a problem among themselves, a choice that has no share in it isn't blamed.
fn hint_for(choice: Choice, picked: Picks, listing: Catalog) -> Text? {
  alone = Picks {}.with_code(choice.part, choice.code)
  for other in listing.choices {
    if other.part == choice.part or picked.code(other.part) != other.code { continue }
    if alone.with_code(other.part, other.code).matches_in(listing) == 0 {
      return "Not with {other.details.name}"
    }
  }

  rest_go_together = picked.with_code(choice.part, none).matches_in(listing) > 0
  if rest_go_together and picked.with_code(choice.part, choice.code).matches_in(listing) == 0 {
    return "Not with your other picks"
  }

  none
}

// One that has a hint can still be picked, to ask what's closest.
view Option(choice: Choice, is_picked: Bool, hint: Text?, on.press) {
  <button
    class="option"
    class.unavailable={hint is not none}
    aria-label={choice.details.name}
    aria-description={hint else choice.details.description}
    aria-pressed={is_picked}
    on.click={on.press()}
  >
    <Swatch look={choice.details.look}/>
    <strong>{choice.details.name}</strong>
    <small class="description">{choice.details.description}</small>
    if hint is some(words) { <small class="hint">{words}</small> }
  </button>
}
