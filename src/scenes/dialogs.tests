// What becomes of an editor when someone else removes what it's editing.
import test_tabs { css }
import server/scenarios { wait }
import ../../share/clashes { Pair }
import ../draft { add_clash }
import ../main { play }
import ../publishing { with_small_edition }

with scenarios, test_tabs

test "a reason's editor doesn't open by itself when its pair is crossed out again" {
  play(() => {
    mia = with_small_edition()
    tab = mia.open_tab("/draft/clashes")
    tab.click("Edit the reason for Metal and Waterproof")
    mia.send(Server.draft.set_clash(Pair("M", "W"), false, "The teeth pierce the film."))
    wait(10s)
    add_clash(mia, "M", "W")
    wait(10s)
    expect tab.count(css("dialog")) == 0
  })
}
