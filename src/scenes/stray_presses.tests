// Nothing that someone has saved or written is lost to one press of any button.
import calls { Edit }
import test_tabs { BrowserTab, css }
import server/scenarios { TestClient }
import ../draft
import ../main { play }
import ../shortlist
import ../testing/setups { with_small_edition }
import ../testing/steps { save_zippers }
import ../testing/values { zipper }

with scenarios, test_tabs

// Gives a selector for each button that's shown inside `parent`.
fn buttons_in(tab: BrowserTab, parent: Str) -> List<Text> {
  wanted = tab.count(css("{parent} button"))
  var found = List<Text>(), position = 0
  while found.size < wanted {
    position += 1
    child = "{parent} > :nth-child({position})"
    if tab.count(css("{child}:is(button)")) == 1 { found.push(child) }
    found.append(buttons_in(tab, child))
  }

  found
}

fn work_of(staff: TestClient) -> List<Text> {
  overview = staff.send(Server.draft.overview())
  staff.send(Server.shortlist.mine()).map(it => "{it.combination.order_code()} {it.label}")
    + overview.choices.map(it => Text(it.entry.choice.details.name))
    + overview.clashes.filter(it => it.reason != "").map(it => Text(it.reason))
}

test "no one press loses a saved zipper, a label, a choice or a reason" {
  set_time_limit(10m)
  address = each("/saved", "/?teeth=C&tape=W&slider=A&finish=N", "/draft", "/draft/clashes")
  play(() => {
    mia = with_small_edition()
    save_zippers(mia, ["C-W-A-N", "M-W-A-N"])
    _ = mia.send(Server.shortlist.relabel(zipper("C-W-A-N"), Edit.of("", "Parka")))
    (work, tab) = (work_of(mia), mia.open_tab(address))
    buttons = buttons_in(tab, "main")
    expect not buttons.is_empty()

    // Going backward, a press that adds a row doesn't move the buttons that are left.
    for button in buttons.reversed() {
      tab.visit(address)
      name = tab.name_of(css(button))
      tab.click(css(button))
      left = work_of(mia)
      expect (name, work.filter(it => not left.has(it))) == (name, [])
    }
  })
}
