// The front page, where a buyer picks four choices and learns whether they can be ordered.
import calls
import ../../share/catalog { Catalog }
import ../../share/choices { Choice, Code, Look, Part }
import ../../share/rows { Combination }
import ../../src/editions
import ./layout { Shell }
import ./picker { Picker }
import ./picks { Picks }
import ./pictures { Zipper }
import ./table_screen { NothingPublished }
import ./verdict { Verdict }

// The picks are in the address, so that a buyer can send a colleague the link.
view FinderScreen(
  edit teeth: Text = "",
  edit tape: Text = "",
  edit slider: Text = "",
  edit finish: Text = "",
) at "/" in Shell {
  live latest = await Server.editions.latest()
  live picked = Picks {
    teeth: Code.of(@teeth),
    tape: Code.of(@tape),
    slider: Code.of(@slider),
    finish: Code.of(@finish),
  }

  fn show(next: Picks) {
    @teeth = next.teeth else ""
    @tape = next.tape else ""
    @slider = next.slider else ""
    @finish = next.finish else ""
  }

  <title>"Find a zipper"</title>
  if @latest is some(edition) {
    <header>
      <hgroup>
        <h1>"Find your zipper"</h1>
        <p>"Pick one of each, and we'll tell you whether we can make it."</p>
      </hgroup>
      <CodeLookup on.find={show(Picks.of(value))}/>
    </header>
    <div class="finder">
      <div class="pickers">
        for part in Part.all {
          <Picker part={part} listing={edition.catalog} picked={@picked} on.pick={show(value)}/>
        }
      </div>
      <aside class="card stack" aria-label="Your zipper">
        <Likeness listing={edition.catalog} picked={@picked}/>
        <Verdict edition={edition} picked={@picked} on.pick={show(value)}/>
        if @picked != Picks {} {
          <button class="link" on.click={show(Picks {})}>"Start over"</button>
        }
      </aside>
    </div>
  } else {
    <NothingPublished/>
  }
}

// A part that hasn't been picked is drawn plain.
view Likeness(listing: Catalog, picked: Picks) {
  live chosen = listing.choices.filter(choice => picked.code(choice.part) == choice.code)
  live names = @chosen.map(choice => choice.details.name).join(", ")

  <Zipper
    teeth={look_of(@chosen, :teeth) else :metal}
    tape={look_of(@chosen, :tape) else :gray}
    slider={look_of(@chosen, :slider) else :bar_pull}
    finish={look_of(@chosen, :finish) else :silver}
    label={if @chosen.is_empty() { "A plain zipper" } else { "A zipper with {@names}" }}
  />
}

fn look_of(chosen: [Choice], part: Part) -> Look? {
  chosen.first_where(choice => choice.part == part)?.details.look
}

view CodeLookup(on.find: Combination) {
  fn look_up(order_code: Text) {
    found = Combination.parse(order_code) else fail calls.invalid(
      "An order code is four codes with dashes between them.",
      field: "order_code",
    )
    on.find(found)
  }

  <form class="row lookup" on.submit={look_up(form)}>
    <div>
      <input
        name="order_code"
        aria-label="Order code"
        placeholder="Have an order code?"
        autocomplete="off"
      />
    </div>
    <button>"Check"</button>
  </form>
}
