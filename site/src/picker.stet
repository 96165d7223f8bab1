// The choices of one part, for a buyer to pick from.
import ../../share/catalog { Catalog }
import ../../share/choices { Choice, Part }
import ../../share/naming { Names }
import ../../share/picks { Picks }
import ./hints { hint_for }
import ./pictures { Swatch }

pub view Picker(part: Part, listing: Catalog, picked: Picks, on.pick: Picks) {
  live names = Names.among(listing.choices)

  <fieldset aria-label={part.label}>
    <legend>{part.label}</legend>
    for choice in listing.choices if choice.part == part {
      is_picked = picked.code(part) == choice.code
      <Option
        choice={choice}
        is_picked={is_picked}
        hint={hint_for(choice, picked, listing)?.words(@names)}
        on.press={on.pick(picked.with_code(part, if is_picked { none } else { choice.code }))}
      />
    }
  </fieldset>
}

// One that has a hint can still be picked, to ask what's closest.
view Option(choice: Choice, is_picked: Bool, hint: Text?, on.press) {
  <button
    class="option"
    class.unavailable={hint is not none}
    aria-label={choice.details.name}
    aria-description={hint else choice.details.description}
    aria-pressed={is_picked}
    on.click={on.press()}
  >
    <Swatch look={choice.details.look}/>
    <strong>{choice.details.name}</strong>
    <small class="description">{choice.details.description}</small>
    if hint is some(words) { <small class="hint">{words}</small> }
  </button>
}
