// The dialogs that add a choice and edit one.
import editing { Draft }
import widgets/dialog
import ../../share/choices { Choice, Look, Part }
import ./layout { Field }
import ./pictures { Swatch }
import ../../src/draft

pub view NewChoiceForm(part: Part, on.close) {
  var look = Look.all.first_where(it => it.part == part) else never

  <dialog.Dialog aria-label="New choice of {part.name}" on.close={on.close()}>
    <h2>"New choice of {part.name}"</h2>
    // allow(unchecked-edit): This adds a choice, and shows nothing that it replaces.
    <form
      on.submit={
        await Server.draft.add_choice(part, @look, form)
        on.close()
      }
    >
      <Field label="Name" name="name" required autocomplete="off" autofocus/>
      <div>
        <label>
          "Code"
          <input
            name="code"
            aria-label="Code"
            required
            autocomplete="off"
            autocapitalize="characters"
          />
          <small>"Buyers order by this, as in M5, so it can't be changed later."</small>
        </label>
      </div>
      <Field label="Description for buyers" name="description" autocomplete="off"/>
      <LookPicker part={part} look={@look} on.pick={@look = value}/>
      <footer>
        <button type="button" on.click={on.close()}>"Cancel"</button>
        <button class="primary">"Add choice"</button>
      </footer>
    </form>
  </dialog.Dialog>
}

pub view ChoiceEditor(choice: Choice, on.close) {
  var draft = Draft.of(choice.details)

  <dialog.Dialog aria-label="Edit {choice.code}" on.close={on.close()}>
    <h2>"Edit {choice.code}"</h2>
    <form
      edits={edit @draft}
      key={choice.code}
      on.submit={
        await Server.draft.edit_choice(choice.code, form)
        on.close()
      }
    >
      <Field label="Name" value={edit @draft.name} required autofocus/>
      <Field label="Description for buyers" value={edit @draft.description}/>
      <LookPicker part={choice.part} look={@draft.look.value()} on.pick={@draft.look.set(value)}/>
      <footer>
        <button type="button" on.click={on.close()}>"Cancel"</button>
        <button class="primary">"Save"</button>
      </footer>
    </form>
  </dialog.Dialog>
}

view LookPicker(part: Part, look: Look?, on.pick: Look) {
  <fieldset>
    <legend>"Picture"</legend>
    <div class="row">
      for option in Look.all if option.part == part {
        <button
          type="button"
          class="option"
          aria-pressed={option == look}
          on.click={on.pick(option)}
        >
          <Swatch look={option}/>{option.label}
        </button>
      }
    </div>
  </fieldset>
}
