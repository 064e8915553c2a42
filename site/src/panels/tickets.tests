import test_tabs { BrowserTab, css, open_tab, wait }
import ../audio/speaker { Speaker }
import ../helpers { Silent, pans_in, steps, write_routine }

with test_tabs, Speaker = Silent {}

const swap = "Stack 1, Rinse, Unstack 1, Rinse"

fn open_tickets() -> BrowserTab {
  tab = open_tab("/")
  tab.click("Chef’s tickets")
  tab
}

test "the first ticket's hint serves it, and the star outlasts a reload" {
  tab = open_tickets()
  tab.click("Take a ticket")
  expect pans_in(tab, ".hatch") == "D E C" and steps(tab) == ""
  expect tab.texts(css(".ordered .dot")) == ["E", "D", "C"]
  expect tab.texts(css(".yours .wrong")) == ["D", "E"] and tab.is_visible("1 of 3 notes in place.")

  write_routine(tab, swap)
  expect tab.is_visible("Served in 4 steps. That’s a star!")
  tab.click("Hear it")
  wait(2500ms)
  expect pans_in(tab, ".rack") == "E D C"
  tab.click("Next ticket")
  expect tab.is_visible("Up the scale") and not tab.is_visible("Next ticket")

  tab.reload()
  tab.click("Chef’s tickets")
  expect tab.is_visible("Ticket 1, starred") and tab.is_visible("Ticket 2")
}

test "a longer routine serves a ticket without a star, and never replaces a better one" {
  tab = open_tickets()
  tab.click("Ticket 2")
  write_routine(tab, "Rest, {swap}")
  expect tab.is_visible("Served in 5 steps. Can you do it in 4?")
  expect tab.is_visible("Ticket 2, served") and tab.texts(css(".par")) == ["Par 4, your best 5"]
  tab.click("Remove step 1")
  tab.click("Add Rest")
  expect tab.is_visible("Ticket 2, starred") and tab.texts(css(".par")) == ["Par 4, your best 4"]
}

test "neither taller stacks nor closing time can serve a ticket" {
  tab = open_tickets()
  tab.click("Ticket 1")
  tab.click("Raise the stacks")
  expect tab.is_visible("Take a ticket")
  write_routine(tab, swap)
  expect tab.is_visible("Ticket 1")

  tab.click("Ticket 6")
  write_routine(tab, "Stack 1, Rinse, Stack 1, Rinse, Stack 1, Rinse, Rinse, Stack 1")
  expect tab.is_visible(
    "That’s the tune, but the routine has to rack every pan before closing time."
  )
  expect tab.is_visible("Ticket 6") and not tab.is_visible("Next ticket")
}

test "taking the same ticket twice keeps the routine, and taking another can be undone" {
  tab = open_tickets()
  tab.click("Ticket 3")
  write_routine(tab, "Stack 1, Rinse")
  tab.click("Ticket 3")
  expect steps(tab) == "Stack 1, Rinse"
  tab.click("Ticket 8")
  tab.click("Undo")
  expect steps(tab) == "Stack 1, Rinse" and tab.texts(css("h3")) == ["Ode to Joy"]
}

test "two tabs that serve tickets at once keep each other's best scores" {
  (first, second) = (open_tickets(), open_tickets())
  first.click("Ticket 1")
  second.click("Ticket 2")
  write_routine(first, swap)
  write_routine(second, swap)
  second.click("Ticket 1, starred")
  write_routine(second, "Rest, {swap}")
  wait(1s)
  for tab in [first, second] {
    expect tab.is_visible("Ticket 1, starred") and tab.is_visible("Ticket 2, starred")
  }
}
