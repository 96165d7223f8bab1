// Sums up for buyers what an edition has lost. The preview's causes come from the draft, and say
// why. These come from the published rows alone, so they can't.
import ./catalog { Catalog }
import ./choices { Choice }
import ./naming { Names }
import ./picks { Picks }

// A choice that's no longer offered, or two that are, but never together.
pub type Gone = choice(Choice) | pair(Choice, Choice)

pub fn Gone.words(self, names: Names) -> Text {
  match self {
    :choice(only) => names.of(only.code)
    :pair(one, other) => "{names.of(one.code)} with {names.of(other.code)}"
  }
}

fn Gone.picks(self) -> Picks {
  match self {
    :choice(only) => Picks {}.with_code(only.part, only.code)
    :pair(one, other) => Picks {}.with_code(one.part, one.code).with_code(other.part, other.code)
  }
}

pub data Loss { gone: Gone, count: Int }

// `lost` is what the edition lost, with the names that buyers knew, and `offered` is its table.
pub fn summary(lost: Catalog, offered: Catalog) -> List<Loss> {
  missing_from(offered, lost.choices)
    .map(gone => Loss { gone, count: gone.picks().matches_in(lost) })
    .filter(loss => loss.count > 0)
    .sorted_by(loss => -loss.count)
}

// A choice that has gone stands for all of its pairs, so those aren't listed.
fn missing_from(offered: Catalog, known: [Choice]) -> List<Gone> {
  kept = known.filter(choice => is_offered(:choice(choice), offered))
  dropped = known.filter(choice => not kept.has(choice)).map(choice => Gone.choice(choice))
  dropped + pairs_among(kept).filter(pair => not is_offered(pair, offered))
}

fn is_offered(gone: Gone, offered: Catalog) -> Bool { gone.picks().matches_in(offered) > 0 }

fn pairs_among(listed: [Choice]) -> List<Gone> {
  listed.flat_map(one => {
    listed.filter(other => Int(one.part) < Int(other.part)).map(other => Gone.pair(one, other))
  })
}
