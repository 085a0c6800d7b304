import test_tabs { wait }
import ./player { open_night, shows_flame, shrine }

with test_tabs

test "the match lights the shrine, and can be struck only once" {
  set_time_limit(120s)
  tab = open_night()
  expect not shows_flame(tab, shrine)
  tab.click("Strike the match")
  wait(1s)
  expect shows_flame(tab, shrine) and not tab.is_visible("Strike the match")
}
