// Where staff enter the choices for each part.
import calls
import icons { Icon }
import extra/sortable { Sortable }
import widgets/dialog
import widgets/menus
import widgets/toasts
import ../../share/choices { Choice, max_choices_per_part, Part }
import ../../src/draft { ListedChoice }
import ./choice_forms { ChoiceEditor, NewChoiceForm }
import ./draft_layout { DraftLayout }
import ./pictures { Swatch }

view ChoicesScreen() at "/draft" in DraftLayout {
  live overview = await Server.draft.overview()
  live deleted = await Server.draft.deleted_choices()

  <title>"Choices"</title>
  <p class="muted">
    "A new choice stays out of the table until you switch it to Ready, so enter its clashes first."
  </p>
  if @overview.choices.is_empty() {
    <div class="card row">
      <p>"Just looking around? Start from a made-up range, and change it as you like."</p>
      <button class="end" on.click={await Server.draft.load_sample()}>"Load a sample range"</button>
    </div>
  }
  <div class="parts">
    for part in Part.all {
      <PartCard part={part} saved={@overview.choices.filter(it => it.entry.choice.part == part)}/>
    }
  </div>
  if not @deleted.is_empty() {
    <section aria-label="Deleted choices">
      <h2>"Deleted choices"</h2>
      <p class="muted">
        "These were once published, so they keep their codes. A restored choice comes back as Drafting, and its clashes must be entered again."
      </p>
      <ul class="list">
        for choice in @deleted { <DeletedRow choice={choice}/> }
      </ul>
    </section>
  }
}

view PartCard(part: Part, saved: List<ListedChoice>) {
  var is_adding = false
  live shown = with_pending_moves(saved)

  <section class="card stack" aria-label={part.label}>
    <header class="row">
      <h2>{part.label}</h2>
      <small class="muted">"{saved.size} of {max_choices_per_part}"</small>
      <button
        class="small end"
        aria-label="Add {part.name}"
        disabled={saved.size >= max_choices_per_part}
        on.click={@is_adding = true}
      >
        <Icon name={icons.plus}/>"Add"
      </button>
    </header>
    if saved.is_empty() {
      <p class="empty">"Every zipper needs a choice of {part.name}. Add the first."</p>
    } else {
      <Sortable
        items={@shown}
        id={it => it.entry.choice.code}
        name={it => it.entry.choice.details.name}
        label={part.label}
        by_handle_only
        on.move={Server.draft.move_choice(value.id, value.before)}
      >
        view row(listed) { <ChoiceRow listed={listed}/> }
      </Sortable>
    }
    if @is_adding {
      <NewChoiceForm part={part} on.close={@is_adding = false}/>
    }
  </section>
}

// Keeps a row where it was dropped while the server is being told.
fn with_pending_moves(saved: [ListedChoice]) -> List<ListedChoice> {
  var shown: List<ListedChoice> = copy saved
  for move in Server.draft.move_choice.pending {
    from = shown.find_where(it => it.entry.choice.code == move.args.code) else continue
    moved = shown.remove(from)
    to = shown.find_where(it => it.entry.choice.code == move.args.before)
    shown.insert(to else shown.size, moved)
  }

  shown
}

view ChoiceRow(listed: ListedChoice) {
  live choice = listed.entry.choice
  live name = @choice.details.name
  live is_ready =
    Server.draft.set_ready.pending_for(@choice.code)?.is_ready else listed.entry.is_ready
  live decision = calls.deciding_on(listed)
  var is_editing = false

  action delete() {
    skip if running

    clashes = listed.clash_count.with_noun("clash", "clashes")
    detail = "It has {clashes}, which will be deleted too. To leave it out of the next edition and keep it, switch it to Drafting."
    if await dialog.confirm(
      "Delete {@name}?",
      detail: detail,
      accept: "Delete",
      is_destructive: true,
    ) {
      await Server.draft.delete_choice(@decision.seen)
    }
  }

  <div class="entry">
    <Swatch look={@choice.details.look}/>
    <div>
      <strong>{@name}</strong>" "<code>{@choice.code}</code>
      <small>{@choice.details.description}</small>
    </div>
    <label class="readiness" class.warning={not @is_ready}>
      if @is_ready { "Ready" } else { "Drafting" }
      <input
        type="checkbox"
        role="switch"
        aria-label="{@name} is ready"
        checked={@is_ready}
        on.change={Server.draft.set_ready(@choice.code, checked)}
      />
    </label>
    <menus.Menu class="ghost icon small" aria-label="More for {@name}">
      view label() { <Icon name={icons.ellipsis}/> }
      <menus.MenuItem on.click={@is_editing = true}>"Edit"</menus.MenuItem>
      <menus.MenuItem on.click={delete()}>"Delete…"</menus.MenuItem>
    </menus.Menu>
  </div>
  if @is_editing {
    <ChoiceEditor choice={@choice} on.close={@is_editing = false}/>
  }
}

view DeletedRow(choice: Choice) {
  live name = "{choice.details.name} ({choice.code})"

  <li tabindex="-1">
    <div class="entry">
      <Swatch look={choice.details.look}/>
      <div>
        <strong>{choice.details.name}</strong>" "<code>{choice.code}</code>
        <small>
          {choice.part.label}
          if not choice.details.description.is_blank() { " · {choice.details.description}" }
        </small>
      </div>
    </div>
    <button
      class="small"
      aria-label="Restore {@name}"
      on.click={
        await Server.draft.restore_choice(choice.code)
        toasts.show("{@name} is back as Drafting. Its clashes must be entered again.")
      }
    >
      "Restore"
    </button>
  </li>
}
