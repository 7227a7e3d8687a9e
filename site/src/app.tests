import test_tabs { css, open_tab }
import ./views/visit { open_ranch }

with test_tabs

test "every screen fits a phone" {
  tab = open_tab("/")
  tab.resize(360, 740)
  tab.click("Edit Export steers")
  expect not tab.overflows_horizontally(css("html"))
  for screen in ["/herd", "/passes", "/passes?listing=by_tag", "/gate"] {
    tab.visit(screen)
    expect not tab.overflows_horizontally(css("html"))
  }
}

test "clicking and typing at random breaks nothing" {
  set_time_limit(120s)
  open_ranch(each("/", "/herd", "/passes", "/gate")).run_random_steps(40)
}

test "a wrong address leads back to the groups" {
  tab = open_tab("/nowhere")
  tab.click("Back to the groups")
  expect tab.address() == "/"
}
