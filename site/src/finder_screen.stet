// The front page, where a buyer picks four choices and learns whether they can be ordered.
import calls
import ../../share/choices { Choice, Code, Part }
import ../../share/offer { Terms }
import ../../share/picks { Picks }
import ../../share/rows { Combination }
import ../../src/account
import ../../src/editions { PublicEdition }
import ./layout { Shell }
import ./picker { Picker }
import ./pictures { Zipper }
import ./save_button { SaveButton, SignInToSave }
import ./table_screen { NothingPublished }
import ./verdict { Answer, answer_for, coming_choice, Verdict }

fn chosen_in(edition: PublicEdition, picked: Picks, answer: Answer?) -> List<Choice> {
  Part.all.filter_map(part => {
    if edition.catalog.choice(part, try picked.code(part)) is some(choice) { return choice }
    coming_choice(edition, answer, part)
  })
}

table link_words(terms: Terms) -> Str {
  :on_offer    => "Available: get the order code"
  :going(_)    => "Available: see until when"
  :coming(_)   => "Not yet: see when"
  :unavailable => "Not offered: see the closest"
}

// The picks are in the address, so that a buyer can send a colleague the link.
view FinderScreen(
  edit teeth: Text = "",
  edit tape: Text = "",
  edit slider: Text = "",
  edit finish: Text = "",
) at "/" in Shell {
  live in_force = await Server.editions.latest()
  live viewer = await Server.account.viewer()
  live picked = Picks {
    teeth: Code.of(@teeth),
    tape: Code.of(@tape),
    slider: Code.of(@slider),
    finish: Code.of(@finish),
  }

  fn show(next: Picks) {
    @teeth = next.teeth else ""
    @tape = next.tape else ""
    @slider = next.slider else ""
    @finish = next.finish else ""
  }

  <title>"Find a zipper"</title>
  if @in_force is some(edition) {
    answer = answer_for(edition, @picked)
    chosen = chosen_in(edition, @picked, answer)
    <header>
      <hgroup>
        <h1>"Find your zipper"</h1>
        <p>"Pick one of each, and we'll tell you whether we can make it."</p>
      </hgroup>
      <CodeLookup on.pick={show(value)}/>
    </header>
    <div class="finder">
      <div class="pickers">
        for part in Part.all {
          <Picker part={part} listing={edition.catalog} picked={@picked} on.pick={show(value)}/>
        }

        // On a phone the answer is below the choices, and out of sight.
        if answer is some(known) {
          <a class="button primary jump" href="#your-zipper">{link_words(known.terms)}</a>
        }
      </div>
      <aside id="your-zipper" class="card stack" aria-label="Your zipper">
        <Zipper chosen={chosen}/>
        <Verdict edition={edition} picked={@picked} answer={answer} on.pick={show(value)}>
          if @picked != Picks {} {
            <div class="row">
              if answer is some(known) and chosen.size == Part.all.size {
                if @viewer is none {
                  <SignInToSave/>
                } else {
                  <SaveButton wanted={known.wanted} is_wish={known.terms is :unavailable}/>
                }
              }
              <button class="ghost end" on.click={show(Picks {})}>"Start over"</button>
            </div>
          }
        </Verdict>
      </aside>
    </div>
  } else {
    <NothingPublished>
      if @viewer?.may_draft == true {
        <a class="button primary" href="/draft">"Work on the draft"</a>
      }
    </NothingPublished>
  }
}

view CodeLookup(on.pick: Picks) {
  fn look_up(order_code: Text) {
    found = Combination.parse(order_code) else {
      // An earlier answer would read as the reply to this code.
      on.pick(Picks {})
      fail calls.invalid(
        "An order code is four codes with dashes between them.",
        field: "order_code",
      )
    }

    on.pick(Picks.of(found))
  }

  <form class="row lookup" on.submit={look_up(form)}>
    <div>
      <input
        name="order_code"
        aria-label="Order code"
        placeholder="Have an order code?"
        autocomplete="off"
      />
    </div>
    <button>"Check"</button>
  </form>
}
