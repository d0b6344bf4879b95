// These need a real browser's layout, so they run in Chromium.
import test_tabs { BrowserTab, becomes_true, css, wait }
import ./player { give_up, listen, open, play_stop, rightly, run_short, send, start }

with test_tabs

fn is_in_window(tab: BrowserTab, target: Str, width: Int, height: Int) -> Bool {
  box = tab.bounding_box(target)
  box.x >= 0.0
    and box.x + box.width <= F64(width)
    and box.y >= 0.0
    and box.y + box.height <= F64(height)
}

test "on a phone, either way up, every call is inside the window, and so are the keys" {
  set_time_limit(2m)
  (width, height) = each((360, 640), (667, 375))
  tab = open(steps: (15, 9), settings: ["Wait for me"], window: (width, height))
  expect not tab.overflows_horizontally(css("html"))
  tab.click("Start a trip")
  for _ in 0..5 {
    wait(2s)
    expect is_in_window(tab, css(".call"), width, height)
    tab.click("Got it")
  }

  for target in ["front seat", "back row", "Send", "Erase", "That’s everyone"] {
    expect is_in_window(tab, target, width, height)
  }
}

test "the next stop's calls are in sight after scrolling down a long review" {
  set_time_limit(2m)
  tab = start(steps: (15, 9), window: (320, 480))
  _ = play_stop(tab, rightly)
  tab.scroll_by(css(".books"), 0.0, 2000.0)
  tab.click("Next stop")
  expect is_in_window(tab, css(".scene"), 320, 480)
}

test "on a short phone, the calls are still in sight after a pause" {
  set_time_limit(2m)
  tab = start(steps: (15, 9), window: (320, 480))
  tab.click("Pause")
  tab.click("Carry on")
  wait(2s)
  for _ in 0..5 {
    expect is_in_window(tab, css(".call"), 320, 480)
    wait(4400ms)
  }
}

// Whether the row and the words of the call are whole, in sight, and clear of any heckle.
fn is_call_readable(tab: BrowserTab, width: Int, height: Int) -> Bool {
  scene = tab.bounding_box(css(".scene"))
  [css(".call .caller"), css(".call .words")].all(part => {
    box = tab.bounding_box(part)
    is_in_window(tab, part, width, height)
      and box.x + box.width <= scene.x + scene.width
      and box.y + box.height <= scene.y + scene.height
      and not (tab.is_visible(css(".heckle")) and tab.bounding_box(css(".heckle")).overlaps(box))
  })
}

test "a call can be read on half of a phone's screen" {
  set_time_limit(2m)
  tab = start(steps: (15, 9), window: (412, 400))
  wait(2s)
  expect is_call_readable(tab, 412, 400)
}

test "every row's call can be read, in a window of any shape" {
  set_time_limit(4m)
  (width, height) = (each(320, 480, 568, 640, 720), each(260, 400, 560))
  tab = start(steps: (15, 9), window: (width, height))
  tab.set_frame_rate(4)
  for _ in 0..5 {
    // By now, any heckle has begun.
    wait(4s)
    expect is_call_readable(tab, width, height)
    wait(400ms)
  }
}

test "on a phone, nothing that the front seat shouts covers the fare" {
  set_time_limit(3m)
  (width, height) = each((360, 640), (360, 800), (320, 480), (412, 700), (667, 375))
  tab = start(steps: (each(0, 15), 9), window: (width, height))
  tab.set_frame_rate(4)
  for _ in 0..5 {
    wait(4s)
    for shout in [css(".call"), css(".heckle")].filter(it => tab.is_visible(it)) {
      expect not tab.bounding_box(shout).overlaps(tab.bounding_box(css(".fare")))
    }

    expect is_call_readable(tab, width, height)
    wait(400ms)
  }
}

test "who must wait is in sight and uncovered for its whole second, in a window of any shape" {
  set_time_limit(3m)
  (width, height) = each((360, 640), (320, 480), (320, 260), (667, 375), (568, 260))
  tab = start(steps: (15, 9), settings: [run_short], window: (width, height))
  tab.set_frame_rate(4)
  give_up(tab)
  for _ in 0..3 {
    expect is_in_window(tab, css("#must-wait"), width, height)
    notice = tab.bounding_box(css("#must-wait"))
    expect notice.y >= tab.bounding_box(css(".panel")).y
    expect not notice.overlaps(tab.bounding_box("Next stop"))
    if height > 260 { expect is_in_window(tab, css(".demand"), width, height) }
    wait(600ms)
  }
}

test "under the longest headline, the notice leaves every row in sight on a short phone" {
  set_time_limit(2m)
  tab = start(steps: (15, 9), settings: [run_short], window: (320, 480))
  tab.set_frame_rate(4)
  _ = play_stop(tab, call => (call.row, 999_900))
  expect tab.is_visible("You remembered, but a sum slipped")
  for target in ["#must-wait", ".lane:first-child .bubble", ".lane:last-child .bubble"] {
    expect is_in_window(tab, css(target), 320, 480)
  }
}

test "on a phone, the largest count of the bag is whole, and just under what came forward" {
  set_time_limit(3m)
  tab = start(steps: (15, 0), window: (360, 640))
  tab.set_frame_rate(4)
  for _ in 0..4 {
    for row in player.rows {
      _ = listen(tab)
      send(tab, row, 999_999)
    }

    give_up(tab)
    wait(1s)
    tab.click(css(".drive-on"))
  }

  expect tab.texts(css(".bag"))[0].starts_with("You sent back R199999.80, so the bag is R199")
  expect is_in_window(tab, css(".bag"), 360, 640)
  expect not tab.overflows_horizontally(css(".bag")) and not tab.overflows_horizontally(css("html"))
  (above, line) = (tab.bounding_box(css(".books figcaption")), tab.bounding_box(css(".bag")))
  expect 0.0 <= line.y - (above.y + above.height) < 10.0
}

type Interruption = scroll | hide | pause | got_it

test "each call comes on in sight, whatever moved the page before it" {
  set_time_limit(3m)
  interruption = each(Interruption.all)
  settings: List<Str> = if interruption == :got_it { ["Wait for me"] } else { [] }
  tab = start(steps: (15, 9), settings: settings, window: (320, 440))
  for _ in 0..5 {
    match interruption {
      :scroll | :got_it => tab.scroll_by(css(".scene"), 0.0, 2000.0)
      :hide => {
        tab.hide()
        tab.show()
        tab.click("Carry on")
      }
      :pause => for button in ["Pause", "Carry on"] { tab.click(button) }
    }

    expect becomes_true(2s, () => tab.is_visible(css(".call")))
    expect is_in_window(tab, css(".call"), 320, 440)
    if interruption == :got_it {
      wait(1s)
      tab.click("Got it")
    }

    expect becomes_true(5s, () => not tab.is_visible(css(".call")))
  }
}

test "clicking and typing at random, with the real voice on, never breaks the page" {
  set_time_limit(2m)
  tab = start(settings: ["Say the calls aloud"])
  _ = listen(tab)
  tab.run_random_steps(80)
}
