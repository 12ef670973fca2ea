import test_tabs { css, open_tab }
import ../driving { open_market, set }

with test_tabs

test "the help gives the parts, the times, the seats and the assistants" {
  tab = open_market()
  set(tab, [("Assistants", "1"), ("Lecture (minutes)", "20"), ("Exercise (m:ss)", "12:00")])
  tab.click("How it works")
  for text in [
    "Buyer, Seller and Regulator", "finishes in 12:00", "ends at 20:00", "A room seats 6.",
    "You have one assistant,", "Send assistants",
  ] {
    expect tab.has_text(css("dialog"), text)
  }

  tab.click("Close")
  tab.type("Assistants", "0")
  tab.click("How it works")
  expect tab.has_text(css("dialog"), "You have no assistants, so it has to sort itself out.")
  expect not tab.has_text(css("dialog"), "Send assistants")
}

test "the help explains sending someone to the lobby" {
  tab = open_tab("/")
  tab.click("How it works")
  expect tab.has_text(css("dialog"), "You can send a spare to the lobby. That frees a seat")
}

test "the help explains break-ups" {
  tab = open_tab("/")
  tab.click("How it works")
  expect tab.has_text(css("dialog"), "You can break up a red room. Open it to see where")
}
