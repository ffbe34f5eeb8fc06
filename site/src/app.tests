import test_tabs { role }
import ./helpers { open_game, settings }

with test_tabs

test "the help gives the prices, and keeps the keys from the game while it's open" {
  tab = open_game()
  tab.click("Help")
  expect tab.has_text(role(:dialog), "earns £40, or £20 if it has touched a pond")
  tab.press("shift+left")
  tab.press("escape")
  expect not tab.is_visible(role(:dialog)) and settings(tab) == ["90° E", "50%"]
}

test "muting outlasts a reload" {
  tab = open_game()
  tab.click("Mute")
  tab.reload()
  tab.click("Unmute")
  expect tab.is_visible("Mute")
}

test "random use doesn't break the page" {
  set_time_limit(2m)
  open_game().run_random_steps(60)
}
