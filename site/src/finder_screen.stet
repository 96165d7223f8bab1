// The front page, where a buyer picks four choices and learns whether they can be ordered.
import calls
import ../../share/choices { Choice, Code, Part }
import ../../share/picks { Picks }
import ../../share/rows { Combination }
import ../../src/account
import ../../src/editions { PublicEdition }
import ./layout { Shell }
import ./picker { Picker }
import ./pictures { Zipper }
import ./save_button { SaveButton, SignInToSave }
import ./table_screen { NothingPublished }
import ./verdict { notice_in, Verdict }

// Only a zipper that the upcoming edition offers may take a new choice from it.
fn chosen_in(edition: PublicEdition, picked: Picks, is_coming: Bool) -> List<Choice> {
  Part.all.filter_map(part => {
    code = try picked.code(part)
    if edition.catalog.choice(part, code) is some(choice) { return choice }
    if is_coming { (try edition.upcoming).catalog.choice(part, code) } else { none }
  })
}

// The picks are in the address, so that a buyer can send a colleague the link.
view FinderScreen(
  edit teeth: Text = "",
  edit tape: Text = "",
  edit slider: Text = "",
  edit finish: Text = "",
) at "/" in Shell {
  live latest = await Server.editions.latest()
  live viewer = await Server.account.viewer()
  live picked = Picks {
    teeth: Code.of(@teeth),
    tape: Code.of(@tape),
    slider: Code.of(@slider),
    finish: Code.of(@finish),
  }

  fn show(next: Picks) {
    @teeth = next.teeth else ""
    @tape = next.tape else ""
    @slider = next.slider else ""
    @finish = next.finish else ""
  }

  <title>"Find a zipper"</title>
  if @latest is some(edition) {
    notice = notice_in(edition, @picked)
    is_coming = notice is some(:available_from(_))
    chosen = chosen_in(edition, @picked, is_coming)
    <header>
      <hgroup>
        <h1>"Find your zipper"</h1>
        <p>"Pick one of each, and we'll tell you whether we can make it."</p>
      </hgroup>
      <CodeLookup on.pick={show(value)}/>
    </header>
    <div class="finder">
      <div class="pickers">
        for part in Part.all {
          <Picker part={part} listing={edition.catalog} picked={@picked} on.pick={show(value)}/>
        }

        // On a phone the answer is below the choices, and out of sight.
        if @picked.combination() is some(wanted) {
          <a class="button primary jump" href="#your-zipper">
            if is_coming {
              "Not yet: see when"
            } else if notice is not none {
              "Available: see until when"
            } else if edition.catalog.offers(wanted) {
              "Available: get the order code"
            } else {
              "Not offered: see the closest"
            }
          </a>
        }
      </div>
      <aside id="your-zipper" class="card stack" aria-label="Your zipper">
        <Zipper chosen={chosen}/>
        <Verdict edition={edition} picked={@picked} on.pick={show(value)}>
          if @picked != Picks {} {
            <div class="row">
              if @picked.combination() is some(wanted) and chosen.size == Part.all.size {
                if @viewer is none {
                  <SignInToSave/>
                } else {
                  <SaveButton
                    wanted={wanted}
                    is_wish={not is_coming and not edition.catalog.offers(wanted)}
                  />
                }
              }
              <button class="ghost end" on.click={show(Picks {})}>"Start over"</button>
            </div>
          }
        </Verdict>
      </aside>
    </div>
  } else {
    <NothingPublished>
      if @viewer?.may_draft == true {
        <a class="button primary" href="/draft">"Work on the draft"</a>
      }
    </NothingPublished>
  }
}

view CodeLookup(on.pick: Picks) {
  fn look_up(order_code: Text) {
    found = Combination.parse(order_code) else {
      // An earlier answer would read as the reply to this code.
      on.pick(Picks {})
      fail calls.invalid(
        "An order code is four codes with dashes between them.",
        field: "order_code",
      )
    }

    on.pick(Picks.of(found))
  }

  <form class="row lookup" on.submit={look_up(form)}>
    <div>
      <input
        name="order_code"
        aria-label="Order code"
        placeholder="Have an order code?"
        autocomplete="off"
      />
    </div>
    <button>"Check"</button>
  </form>
}
