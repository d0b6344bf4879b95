import test_tabs { css, open_tab, wait }
import ../player { call_on_screen, listen, next_call, run_short, start, text_of }

with test_tabs

test "each level can be chosen without moving the other" {
  tab = open_tab("/")
  expect tab.is_disabled("Easier sums")
  for _ in 0..3 { tab.click("Harder memory") }
  tab.click("Harder sums")
  expect text_of(tab, ".settings h2") == "Sums level 2 | Memory 5 open debts | Pace"
  expect tab.is_disabled("Harder memory")
  tab.click("Easier memory")
  tab.click("Start a trip")
  expect tab.is_visible("Town to Mowbray") and listen(tab).size == 4
}

test "at rush hour a call lasts two seconds, and the choice is remembered" {
  tab = open_tab("/")
  tab.click("Rush hour")
  tab.reload()
  expect tab.is_visible("2 seconds a call")
  tab.click("Start a trip")
  wait(2900ms)
  expect call_on_screen(tab) is not none
  wait(200ms)
  expect call_on_screen(tab) is none
}

test "the pace's box says how long a call lasts, and on Sunday that's six seconds" {
  tab = open_tab("/")
  for (pace, words) in [("Wait for me", "No time limit"), ("Sunday", "6 seconds a call")] {
    tab.click(pace)
    expect tab.has_text(css(".sheet", showing: "Pace"), words)
  }

  tab.click("Start a trip")
  first = next_call(tab)
  wait(5900ms)
  expect call_on_screen(tab) == first
  wait(200ms)
  expect call_on_screen(tab) is none
}

test "with no time limit a call waits, and an early press can't skip the next one unseen" {
  tab = start(settings: ["Wait for me"])
  tab.click("Got it")
  wait(1m)
  first = call_on_screen(tab) else panic("no call")
  tab.double_click("Got it")
  wait(1m)
  expect call_on_screen(tab) is some(second) and second.row != first.row
  tab.click("Got it")
  expect tab.is_visible("Who gets what?")
}

const explanation = "A big debt waits until the next stop, and you have to remember it."

test "running short is explained apart from the pace, and stays on if it was saved as on" {
  tab = open_tab("/")
  tab.store(:local, "back-row.preferences", `{"pace":"rush","is_spoken":false,"runs_short":true}`)
  tab.reload()
  expect tab.is_checked(run_short)
  expect tab.texts(css(".settings > *", showing: run_short)) == ["{run_short} {explanation}"]
  tab.click(run_short)
  expect not tab.is_checked(run_short) and tab.is_visible(explanation)
}

test "on a desk or a phone, its line is whole, and by the switch outside the pace's box" {
  set_time_limit(2m)
  tab = open_tab("/")
  tab.resize(each(1280, 760, 360), 800)
  for _ in 0..2 {
    tab.click(run_short)
    (control, line) = (tab.bounding_box(run_short), tab.bounding_box(css("p", text: explanation)))
    box = tab.bounding_box(css(".sheet", showing: run_short))
    expect not box.overlaps(tab.bounding_box(css(".sheet", showing: "Pace")))
    expect 0.0 <= line.y - (control.y + control.height) < 24.0
    expect line.x + line.width <= box.x + box.width and line.y + line.height <= box.y + box.height
    expect not tab.overflows_horizontally(css("p", text: explanation))
    expect not tab.overflows_horizontally(css("html"))
  }
}
