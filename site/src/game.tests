import test_tabs { css, wait }
import ./viewing { middle_of, open_game, tap }

with test_tabs

test "a reload doesn't throw away an ice house unasked" {
  set_time_limit(5m)
  tab = open_game()
  wait(500ms)
  tab.click("Ice house")
  tap(tab, middle_of(19, 6))
  expect tab.texts(css(".purse b")) == ["184"]
  tab.reload()
  expect tab.browser_messages() == ["Leave site?"]
}

test "someone who has only watched can leave unasked" {
  set_time_limit(5m)
  tab = open_game()
  tab.click("Hurry")
  wait(3s)
  tab.reload()
  expect tab.browser_messages() == []
}
