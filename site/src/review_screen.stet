// Where staff preview the next edition, and a manager publishes it.
import calls
import router
import time
import widgets/dialog
import widgets/toasts
import ../../share/catalog { combination_count }
import ../../share/dates { day_text, starts_sooner }
import ../../src/causes { Tally }
import ../../src/publishing { EditionNote, Preview, UpcomingStart }
import ./cancel_button { CancelButton }
import ./changes_view { ChangesView, ChoiceList, zippers_in }
import ./draft_layout { DraftLayout }
import ./rows_table { RowsTable }

view ReviewScreen() at "/draft/review" in DraftLayout {
  live preview = await Server.publishing.preview()
  live proposed = @preview.proposal.catalog
  live gained = combination_count(@preview.changes.gained.rows)
  live lost = combination_count(@preview.changes.lost.rows)

  <title>"Review"</title>
  <dl class="stats">
    <div><dt>"Zippers"</dt><dd>{combination_count(@proposed.rows).with_commas()}</dd></div>
    <div><dt>"Rows"</dt><dd>{@proposed.rows.size.with_commas()}</dd></div>
    <div><dt>"Gained"</dt><dd class.success={@gained > 0}>{@gained.with_commas()}</dd></div>
    <div><dt>"Lost"</dt><dd class.danger={@lost > 0}>{@lost.with_commas()}</dd></div>
  </dl>
  if @preview.saved_losses > 0 {
    <p class="alert warning">
      <span>
        "This would withdraw "
        <a href="/draft/demand">
          "{@preview.saved_losses.with_noun("zipper", "zippers")} that buyers have saved"
        </a>"."
      </span>
    </p>
  }
  if @preview.proposal.upcoming is some(next) { <UpcomingNotice next={next} preview={@preview}/> }
  <Publisher preview={@preview}/>
  if not @preview.loss_causes.is_empty() { <LossCauses tallies={@preview.loss_causes}/> }

  // Everything in a first edition is gained, so that would only repeat the table.
  if @preview.proposal.number > 1 and not @preview.is_up_to_date {
    <ChangesView difference={@preview.changes}/>
  }
  if @preview.drafting.size + @preview.stranded.size > 0 {
    <section>
      <h2>"Left out"</h2>
      <dl class="choice-lists">
        <ChoiceList label="Still being drafted" listed={@preview.drafting}/>
        <ChoiceList label="Ready, but in no zipper" listed={@preview.stranded}/>
      </dl>
    </section>
  }
  if not @proposed.rows.is_empty() {
    <section>
      <h2>"The table as buyers would see it"</h2>
      <RowsTable listing={@proposed} label="Proposed table" is_edition/>
    </section>
  }
}

view LossCauses(tallies: List<Tally>) {
  <section>
    <h2>"What causes the losses"</h2>
    <ul class="list causes">
      for Tally { cause, count } in tallies key cause.codes {
        <li>
          <div>
            <strong>{cause.what}</strong>
            if not cause.reason.is_blank() { <small>{cause.reason}</small> }
          </div>
          <span class="number">{count.with_noun("zipper", "zippers")}</span>
        </li>
      }
    </ul>
    if tallies.size > 1 {
      <p class="muted">"A zipper that's lost for two reasons is counted under both."</p>
    }
  </section>
}

fn last_order_dates(count: Int) -> Text { count.with_noun("last order date", "last order dates") }

view UpcomingNotice(next: UpcomingStart, preview: Preview) {
  <div class="alert warning upcoming">
    <p>
      <a href="/editions/{next.number}">"Edition {next.number}"</a>
      " is upcoming, from {day_text(next.starts_on)} (UTC). Publishing another would cancel it."
      if preview.dated_losses > 0 {
        " Starting before that day would cut short {last_order_dates(preview.dated_losses)}."
      }
    </p>
    if preview.may_publish { <CancelButton number={next.number}/> }
  </div>
}

// How many last order dates this start would cut short.
fn count_cut_short(preview: Preview, starts_on: time.Date?) -> Int {
  next = preview.proposal.upcoming else return 0
  if starts_sooner(starts_on, next.starts_on) { preview.dated_losses } else { 0 }
}

fn consequences(preview: Preview, starts_on: time.Date?) -> Text {
  (gained, lost) = (zippers_in(preview.changes.gained), zippers_in(preview.changes.lost))
  when = starts_on.map(day => "on {day_text(day)} (UTC)") else "at once"
  var words = "Buyers will gain {gained} and lose {lost}, {when}. "
  if preview.proposal.upcoming is some(next) {
    words.add("Edition {next.number} will be cancelled. ")
  }

  cut_short = count_cut_short(preview, starts_on)
  if cut_short > 0 {
    words.add("That cuts short {last_order_dates(cut_short)} that buyers have been given. ")
  }

  words + "An edition can't be changed once it's published."
}

view Publisher(preview: Preview) {
  live decision = calls.deciding_on(preview.proposal)

  fn publish(note: EditionNote, starts_on: time.Date?) {
    cuts_short = count_cut_short(preview, starts_on) > 0
    if not await dialog.confirm(
      "Publish edition {preview.proposal.number}?",
      detail: consequences(preview, starts_on),
      accept: if cuts_short { "Cut them short and publish" } else { "Publish" },
      is_destructive: cuts_short,
    ) {
      return
    }

    number = await Server.publishing.publish(@decision.seen, note, starts_on, cuts_short)
    toasts.show("Edition {number} is published.", kind: :success)
    router.push(if starts_on is none { "/table" } else { "/editions/{number}/table" })
  }

  if preview.obstacle is some(why) {
    <p class="alert">{why}</p>
  } else if preview.may_publish {
    // allow(unchecked-edit): The note is new, and the proposal is checked as a Seen.
    <form class="card publisher" on.submit={await publish(form)}>
      <div>
        <label>
          "Note for buyers"
          <textarea
            name="note"
            rows="1"
            placeholder="What's new in this edition (optional)"
          ></textarea>
        </label>
      </div>
      if preview.proposal.number > 1 {
        <div>
          <label>
            "Start date (UTC), or blank for at once"
            <input name="starts_on" type="date"/>
          </label>
        </div>
      }
      <button class="primary">"Publish edition {preview.proposal.number}"</button>
    </form>
  } else {
    <p class="alert">"When this looks right, ask a manager to publish it."</p>
  }
}
