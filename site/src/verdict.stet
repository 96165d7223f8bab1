// Tells a buyer whether their picks can be ordered, and if not, or not for long, what's closest.
import icons { Icon }
import widgets/toasts
import ../../share/alternatives { changed_parts, closest }
import ../../share/choices { Choice, Part }
import ../../share/offer { Terms, terms_for }
import ../../share/picks { Picks }
import ../../share/rows { Combination }
import ../../src/editions { PublicEdition }
import ./notice_line { NoticeLine }
import ./rows_table { Named }
import ./wording { joined_by }

// Gives "the teeth", or "the teeth, tape and slider".
fn the_parts(parts: [Part]) -> Text { "the {joined_by("and", parts.map(part => Text(part.name)))}" }

// How the zipper stands, once all four of its parts are picked.
pub data Answer { wanted: Combination, terms: Terms }

pub fn answer_for(edition: PublicEdition, picked: Picks) -> Answer? {
  wanted = try picked.combination()
  Answer { wanted, terms: terms_for(wanted, edition.catalog.offers(wanted), edition.upcoming) }
}

// `children` goes above the suggestions, which may run on past the bottom of the window.
pub view Verdict(
  edition: PublicEdition,
  picked: Picks,
  answer: Answer?,
  children: view(),
  on.pick: Picks,
) {
  <div class="verdict" role="status">
    if answer is some(known) {
      <Availability edition={edition} answer={known}/>
    } else {
      count = picked.matches_in(edition.catalog)
      <h2>"Pick {the_parts(Part.all.filter(part => picked.code(part) is none))}"</h2>
      if count == 0 {
        <p>"No zipper has these picks together. Pick the rest, and we'll show you the closest."</p>
      } else {
        <p>"You have {count.with_noun("zipper", "zippers")} to choose from."</p>
      }
    }
    for part in Part.all {
      if picked.code(part) is some(code) and edition.catalog.choice(part, code) is none {
        if coming_choice(edition, answer, part) is some(choice) {
          <p>"The {part.name} {code}, {choice.details.name}, comes with that edition."</p>
        } else {
          <p>"This edition has no {part.name} with the code {code}."</p>
        }
      }
    }
  </div>
  if answer is some(known) and known.terms is :on_offer | :going(_) {
    <OrderCode code={known.wanted.order_code()}/>
  }
  children()
  if answer is some(known) and known.terms is not :on_offer {
    <Suggestions edition={edition} answer={known} on.pick={on.pick(Picks.of(value))}/>
  }
}

// Only a zipper that's coming may take a choice from the upcoming edition.
pub fn coming_choice(edition: PublicEdition, answer: Answer?, part: Part) -> Choice? {
  Answer { wanted, terms } = try answer
  if terms is not :coming(_) { return none }
  (try edition.upcoming).catalog.choice(part, wanted.code(part))
}

view Availability(edition: PublicEdition, answer: Answer) {
  match answer.terms {
    :on_offer | :going(_) => {
      at = edition.catalog.rows.find_where(row => row.offers(answer.wanted)) else never
      <h2 class="success"><Icon name={icons.circle_check}/>"We can make this"</h2>
      <p>"It's in "<a href="/table">"row {at + 1} of edition {edition.number}"</a>"."</p>
      if answer.terms is :going(day) {
        <NoticeLine notice={:last_order(day)}/>
        <p>
          "The upcoming edition drops it. The closest zippers that both editions offer are below."
        </p>
      }
    }
    :coming(day) => {
      <h2 class="warning"><Icon name={icons.circle_slash}/>"You can't order this one yet"</h2>
      <NoticeLine notice={:available_from(day)}/>
      <p>"Only the upcoming edition offers it. Here's what comes closest today."</p>
    }
    :unavailable => {
      <h2 class="warning"><Icon name={icons.circle_slash}/>"We don't offer this one"</h2>
      <p>"It isn't in edition {edition.number}. Here's what comes closest."</p>
    }
  }
}

view OrderCode(code: Str) {
  <div class="order-code">
    <div><small>"Order code"</small><output>{code}</output></div>
    <button
      on.click={
        if await Clipboard.write(code) {
          toasts.show("Copied {code}")
        } else {
          toasts.show("Your browser wouldn't copy it.", kind: :error)
        }
      }
    >
      <Icon name={icons.clipboard}/>"Copy"
    </button>
  </div>
}

view Suggestions(edition: PublicEdition, answer: Answer, on.pick: Combination) {
  var kept = List<Part>()
  live listing = edition.catalog
  live wanted = answer.wanted

  // A zipper that's going only needs suggestions that will outlast it.
  live must_last = answer.terms is :going(_)
  live later = if @must_last { edition.upcoming?.catalog } else { none }
  live found = closest(@listing, @wanted, @kept, later: @later).sorted_by(it => {
    Part.all.map(part => @listing.choices.find_where(choice => choice.code == it.code(part)) else 0)
  })

  <fieldset class="kept">
    <legend>"Is there a part that you must keep?"</legend>
    for part in Part.all {
      <label>
        <input
          type="checkbox"
          aria-label="Keep the {part.name}"
          checked={@kept.has(part)}
          on.change={if checked { @kept.push(part) } else { @kept.retain(it => it != part) }}
        />
        {part.label}
      </label>
    }
  </fieldset>
  if @found.is_empty() {
    <p class="empty">
      if @kept.is_empty() {
        "No zipper is in both editions."
      } else if @must_last {
        "Nothing that both editions offer keeps {the_parts(@kept)} that you picked."
      } else {
        "Nothing that we offer keeps {the_parts(@kept)} that you picked."
      }
    </p>
  } else {
    <div class="ways">
      for parts in ways_to_change(@wanted, @found) key parts {
        <Way
          parts={parts}
          edition={edition}
          found={@found.filter(it => changed_parts(@wanted, it) == parts)}
          on.pick={on.pick(value)}
        />
      }
      <p class="more-below" aria-hidden="true">
        <Icon name={icons.arrow_down}/>"Scroll down for more suggestions"
      </p>
    </div>
  }
}

// A new finish matters less to a design than new teeth do, so the later parts' changes come first.
fn ways_to_change(wanted: Combination, found: [Combination]) -> List<List<Part>> {
  var ways = List<List<Part>>()
  for other in found {
    parts = changed_parts(wanted, other)
    if not ways.has(parts) { ways.push(parts) }
  }

  ways.sorted_by(parts => Part.all.map(part => parts.has(part)))
}

const first_few = 6

// Every zipper on offer can be as close as the next, and drawing thousands would freeze the tab.
const most_per_press = 60

// The suggestions that change the same parts.
view Way(
  parts: List<Part>,
  edition: PublicEdition,
  found: List<Combination>,
  on.pick: Combination,
) {
  var limit = first_few
  live shown = found[..min(found.size, @limit)]
  live more = min(found.size - @shown.size, most_per_press)

  <div class="way">
    <h3>"Change {the_parts(parts)}"</h3>
    <div class="row">
      for other in @shown key other.order_code() {
        <button class="option" data-tip={other.order_code()} on.click={on.pick(other)}>
          for choice in parts.filter_map(part => edition.catalog.choice(part, other.code(part))) {
            <Named choice={choice}/>
          }
          if terms_for(other, true, edition.upcoming).notice() is some(notice) {
            <NoticeLine notice={notice}/>
          }
        </button>
      }
      if @more > 0 {
        <button class="link" on.click={@limit += @more}>"{@more} more"</button>
      }
    </div>
  </div>
}
