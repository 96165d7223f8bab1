// What becomes of an editor when someone else removes what it's editing.
import calls { Seen }
import test_tabs { css }
import server/scenarios { wait }
import ../../share/clashes { Pair }
import ../draft
import ../main { play }
import ../shortlist
import ../testing/setups { with_small_edition }
import ../testing/steps { add_clash, listed_choice, save_zippers }
import ../testing/values { zipper }

with scenarios, test_tabs

test "a reason's editor doesn't open by itself when its pair is crossed out again" {
  play(() => {
    mia = with_small_edition()
    tab = mia.open_tab("/draft/clashes")
    tab.click("Edit the reason for Metal and Waterproof")
    tab.type("Reason", "It leaks.")
    mia.send(Server.draft.set_clash(Pair("M", "W"), false, "The teeth pierce the film."))
    wait(10s)
    expect tab.has_text(css("body"), "You had typed: “It leaks.”")
    add_clash(mia, "M", "W")
    wait(10s)
    expect tab.count(css("dialog")) == 0
  })
}

table Editor | address: Str     | presses: [Str] {
  choice     | "/draft"         | ["More for Metal", "Edit"]
  reason     | "/draft/clashes" | ["Edit the reason for Metal and Waterproof"]
  label      | "/saved"         | ["Label M-P-A-N"]
}

test "every editor goes with its record, and only opens again when it's asked to" {
  editor = each(Editor.all)
  play(() => {
    mia = with_small_edition()
    save_zippers(mia, ["M-P-A-N"])
    tab = mia.open_tab(editor.address)
    for control in editor.presses { tab.click(control) }

    mia.send(Server.draft.delete_choice(Seen.of(listed_choice(mia, "M"))))
    mia.send(Server.shortlist.remove(zipper("M-P-A-N")))
    wait(10s)
    expect tab.count(css("dialog")) == 0

    mia.send(Server.draft.restore_choice("M"))
    add_clash(mia, "M", "W")
    save_zippers(mia, ["M-P-A-N"])
    wait(10s)
    expect tab.count(css("dialog")) == 0

    for control in editor.presses { tab.click(control) }
    expect tab.count(css("dialog")) == 1
  })
}
