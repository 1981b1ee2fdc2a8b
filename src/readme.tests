// Follows the example in README.md, step by step.
import test_tabs { css, open_tab }
import server/scenarios
import ./account { sign_in_by_form }
import ./main { play }

test "a newcomer gets from signing in to who was charged for a wait" with scenarios, test_tabs {
  set_time_limit(2m)
  play(() => {
    tab = open_tab("/")
    sign_in_by_form(tab, "admin", "a-password")
    tab.click("New line")
    tab.type("Line name", "Glass")
    for button in ["Add line", "Add the usual five"] { tab.click(button) }
    for machine in ["Filler", "Packer"] {
      tab.type("Operators of {machine}", "Admin")
      tab.click(css("[role=option]"))
    }

    tab.click("My machines")
    for button in ["10 min ago", "Fault"] { tab.click("Filler: {button}") }
    for button in ["5 min ago", "No bottles"] { tab.click("Packer: {button}") }
    expect tab.is_visible("It's waiting for Filler, which has a fault.")

    tab.click(css("[aria-label=Packer] a", text: "Glass"))
    expect tab.texts(css(".verdict dd")) == ["Filler", "5 min of waiting"]
    tab.click(css("[aria-label=Packer] .bar"))
    expect tab.texts(css("aside li")) == ["Charged to Filler, upstream 08:55–09:00 5 min"]
  })
}
