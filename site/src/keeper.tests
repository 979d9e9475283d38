import test_tabs { open_blank_tab, wait }
import ./page_helpers { gauge, open_tank }

with test_tabs

// His belly lasts a minute, so its gauge drops below 95% just after three seconds.
test "the tank keeps to the clock at any frame rate" {
  set_time_limit(300s)
  tab = open_blank_tab()
  tab.set_frame_rate(each(24, 50, 60, 120, 144))
  tab.visit("/")
  wait(2950ms)
  expect gauge(tab, "Belly") == "95%"
  wait(150ms)
  expect gauge(tab, "Belly") == "94%"
}

test "the tank stands still while its tab is hidden, and doesn't catch up" {
  tab = open_tank()
  wait(2500ms)
  tab.hide()
  wait(1m)
  tab.show()
  wait(250ms)
  expect gauge(tab, "Belly") == "95%"
  wait(3s)
  expect gauge(tab, "Belly") == "90%"
}
