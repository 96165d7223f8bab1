// A buyer's saved zippers, and how each stands in the edition in force and the upcoming one.
import editing { Draft }
import icons { Icon }
import widgets/dialog
import ../../share/picks { address_of }
import ../../src/shortlist { Listed, Standing }
import ./layout { Field, Shell }
import ./notice_line { NoticeLine }
import ./pictures { Zipper }
import ./rows_table { Named }

view SavedScreen() at "/saved" in Shell {
  live saved = await Server.shortlist.mine()
  live withdrawn = @saved.count(it => it.standing is :withdrawn)

  <title>"Saved zippers"</title>
  <header>
    <hgroup>
      <h1>"Saved zippers"</h1>
      <p>"We mail you if one is being withdrawn. We see how many saved a zipper, but not who."</p>
    </hgroup>
  </header>
  if @withdrawn > 0 {
    <p class="alert warning">
      "{@withdrawn.with_noun("zipper that you saved has", "zippers that you saved have")} been withdrawn."
    </p>
  }
  if @saved.is_empty() {
    <div class="empty">
      <Icon name={icons.bookmark}/>
      <p>"Save the zippers that you order, or wish that you could, and they'll be listed here."</p>
      <a class="button primary" href="/">"Find a zipper"</a>
    </div>
  }
  <div class="saved">
    for listed in @saved.sorted_by(it => place_of(it)) key listed.combination.order_code() {
      <SavedCard listed={listed}/>
    }
  </div>
}

// What needs attention comes first: the withdrawn, and then those that are about to be.
fn place_of(listed: Listed) -> Int {
  if listed.standing is :withdrawn { return 0 }
  if listed.notice is some(:last_order(_)) { 1 } else { 2 }
}

table words_for(standing: Standing) -> Str {
  :available       => "Available"
  :newly_available => "Now available"
  :withdrawn       => "Withdrawn"
  :not_offered     => "Not offered"
}

view SavedCard(listed: Listed) {
  live code = listed.combination.order_code()
  live is_offered = listed.standing is :available | :newly_available
  var is_labeling = false

  action remove() {
    skip if running

    named = if listed.label.is_blank() { "{@code}" } else { "{@code}, “{listed.label}”" }
    if await dialog.confirm(
      "Remove {named}?",
      detail: "You can only save it again while the edition in force has all of its choices, or the upcoming one offers it.",
      accept: "Remove",
      is_destructive: true,
    ) {
      await Server.shortlist.remove(listed.combination)
    }
  }

  <article class="card stack" aria-label={@code}>
    <Zipper chosen={listed.choices}/>
    <div>
      <div class="row">
        <h2>{@code}</h2>
        <span
          class="badge end"
          class.success={@is_offered}
          class.danger={listed.standing is :withdrawn}
        >
          {words_for(listed.standing)}
        </span>
      </div>
      if not listed.label.is_blank() { <p class="label">{listed.label}</p> }
      if listed.notice is some(notice) { <NoticeLine notice={notice}/> }
    </div>
    <div class="choices">
      for choice in listed.choices { <Named choice={choice}/> }
    </div>
    <div class="row">
      <a class="button small" href={address_of(listed.combination)}>
        if @is_offered { "Open" } else { "See the closest" }
      </a>
      <button class="ghost small end" aria-label="Label {@code}" on.click={@is_labeling = true}>
        "Label"
      </button>
      <button class="ghost small" aria-label="Remove {@code}" on.click={remove()}>"Remove"</button>
    </div>
    if @is_labeling {
      <LabelEditor listed={listed} on.close={@is_labeling = false}/>
    }
  </article>
}

view LabelEditor(listed: Listed, on.close) {
  var draft = Draft.of(listed.label)

  <dialog.Dialog aria-label="Label this zipper" on.close={on.close()}>
    <h2>"Label this zipper"</h2>
    <form
      edits={edit @draft}
      key={listed.combination.order_code()}
      on.submit={
        await Server.shortlist.relabel(listed.combination, form)
        on.close()
      }
    >
      <Field
        label="What's it for?"
        placeholder="Parka, main opening"
        value={edit @draft}
        autofocus
      />
      <footer>
        <button type="button" on.click={on.close()}>"Cancel"</button>
        <button class="primary">"Save"</button>
      </footer>
    </form>
  </dialog.Dialog>
}
