// The example in README.md, step for step.
import test_tabs { css, open_tab }
import server/scenarios
import ../account { sign_in_by_form }
import ../main { play }
import ../testing/steps { check_code }

with scenarios, test_tabs

test "a newcomer loads the sample, publishes it, and checks two order codes" {
  play(() => {
    tab = open_tab("/")
    tab.click("Sign in or join")
    sign_in_by_form(tab, "admin", "a-password")
    tab.click("Draft")
    tab.click("Load a sample range")
    expect tab.is_visible("181 zippers in 6 rows")

    tab.click("Review and publish")
    tab.click("Publish edition 1")
    tab.click("Publish")
    expect tab.address() == "/table" and tab.has_text(css("hgroup"), "181 zippers in 6 rows")

    tab.click("Find")
    check_code(tab, "C5-BK-AL-NI")
    expect tab.is_visible("We can make this") and tab.is_visible("It's in row 1 of edition 1.")

    check_code(tab, "M5-WP-AL-NI")
    expect tab.is_visible("We don't offer this one")
    expect tab.texts(css(".way h3, .way code"))
      == ["Change the tape", "BK", "NV", "RD", "CT", "Change the teeth", "C5", "V5"]
  })
}
