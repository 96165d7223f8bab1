// Cancels the upcoming edition, after asking.
import widgets/dialog
import widgets/toasts
import ../../src/publishing

pub view CancelButton(number: Int) {
  action cancel() {
    skip if running

    // The view may be showing another edition by the time that they've answered.
    asked_about = number
    if not await dialog.confirm(
      "Cancel edition {asked_about}?",
      detail: "It will never come into force. Its last order dates are lifted, and buyers who saved those zippers are mailed. The draft stays as it is.",
      accept: "Yes, cancel it",
      decline: "Keep it",
      is_destructive: true,
    ) {
      return
    }

    await Server.publishing.cancel(asked_about)
    toasts.show("Edition {asked_about} is cancelled.", kind: :success)
  }

  <button class="small screen-only" on.click={cancel()}>"Cancel edition {number}"</button>
}
