import test_tabs { css, open_tab, wait }

with test_tabs

test "he starts building as soon as the page opens" {
  tab = open_tab("/")
  tab.set_frame_rate(4)
  expect tab.name_of(css("canvas")) == "A gourami under a raft of 0 bubbles"
  wait(5s)
  expect tab.name_of(css("canvas")) != "A gourami under a raft of 0 bubbles"
}
