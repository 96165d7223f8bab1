// Puts the zipper that's been picked on the buyer's list.
import icons { Icon }
import widgets/dialog
import ../../share/rows { Combination }
import ../../src/shortlist
import ./sign_in { SignInForm }

pub view SaveButton(wanted: Combination, is_wish: Bool) {
  live saved = Server.shortlist.mine()

  if @saved?.any(it => it.combination == wanted) == true {
    <a class="button ghost" href="/saved"><Icon name={icons.bookmark_check}/>"On your list"</a>
  } else {
    <button class.primary={not is_wish} on.click={await Server.shortlist.save(wanted)}>
      <Icon name={icons.bookmark}/>
      if is_wish { "Save it as a wish" } else { "Save to my list" }
    </button>
  }
}

// Signing in loads the same address again, so the picks are kept.
pub view SignInToSave() {
  var is_open = false

  <button on.click={@is_open = true}><Icon name={icons.bookmark}/>"Sign in to save it"</button>
  if @is_open {
    <dialog.Dialog
      aria-label="Sign in to save it"
      class="sign-in-dialog"
      on.close={@is_open = false}
    >
      <SignInForm/>
    </dialog.Dialog>
  }
}
