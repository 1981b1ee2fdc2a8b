import test_tabs { css, open_tab }
import server/scenarios
import ./main { play }

test "a visitor can go from the sign-in form to the example" with scenarios, test_tabs {
  play(() => {
    tab = open_tab("/")
    tab.click("See how it works")
    expect tab.has_text(css(".travel"), "ended at 09:20 explains the Packer's waiting up to 09:24")

    // The capper's are 31 + 26 + 29 + 24 + 13, the filler's 22 + 44 + 14, and the rest 6 + 22 + 18.
    expect tab.texts(css(".ranking strong"))
      == ["Capper", "Filler", "Labeler", "Packer", "Rinser", "Unexplained"]
    expect tab.texts(css(".ranking b"))
      == ["123 min", "80 min", "40 min", "21 min", "0 min", "46 min"]
  })
}
