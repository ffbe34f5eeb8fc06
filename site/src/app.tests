import test_tabs { css, role, wait }
import ./helpers { finish_roll, open_game, pick_field, settings, tries_shown }
import ./rules/farm { Place }

with test_tabs

test "the help gives the prices, and keeps the keys from the game while it's open" {
  tab = open_game()
  tab.click("Help")
  expect tab.has_text(role(:dialog), "earns £40, or £20 if it has touched a pond")
  tab.press("shift+left")
  tab.press("escape")
  expect not tab.is_visible(role(:dialog)) and settings(tab) == ["90° E", "50%"]
}

test "muting outlasts a reload" {
  tab = open_game()
  tab.click("Mute")
  tab.reload()
  tab.click("Unmute")
  expect tab.is_visible("Mute")
}

test "on a phone the map is turned, and is drawn and aimed that way up" {
  tab = open_game()
  tab.resize(390, 760)
  wait(500ms)
  expect not tab.overflows_horizontally(css("html"))
  button = tab.bounding_box("Push!")
  expect button.y + button.height < 760.0

  // The first bale is 24 meters from the bottom and 25 from the left, and north is to the left.
  meter = tab.bounding_box(css("#map")).height / 80.0
  tab.finger_down(css("#map"), 13.0 * meter, 56.0 * meter)
  tab.finger_up()
  wait(500ms)
  expect settings(tab) == ["0° N", "75%"]
  expect tab.color_at(css("#action"), 14.0 * meter, 56.0 * meter).a == 255
}

test "random use doesn't break the page" {
  set_time_limit(2m)
  open_game().run_random_steps(60)
}

test "the map is still there in a window that's zoomed to 400%" {
  tab = open_game()
  tab.resize(320, 200)
  wait(500ms)
  expect tab.bounding_box(css("#map")).width > 280.0
}

test "in a window of any shape, the map is large enough to use, and nothing is off the side" {
  set_time_limit(2m)
  tab = open_game()
  for width in [320, 400, 480, 540, 541, 600, 601, 760, 900, 901, 1400] {
    for height in [200, 320, 500, 530, 800, 1200] {
      tab.resize(width, height)
      map = tab.bounding_box(css("#map"))
      (long, short) = (max(map.width, map.height), min(map.width, map.height))
      expect (width, height, long >= 220.0) == (width, height, true)
      expect (long / short).is_near(1.6, 0.01) and not tab.overflows_horizontally(css("html"))
    }
  }
}

test "the help, the legend and the advice tell of taking back, tries and the bales' order" {
  tab = open_game()
  expect tab.has_text(css(".legend"), "Last tries, newest first")
  expect tab.texts(css(".legend text")) == ["A", "B", "C"]
  pick_field(tab, "The Long Way Home")
  expect tab.has_text(css(".advice"), "The order of the bales matters.")
  tab.click("Help")
  for words in ["Take back undoes your latest push", "Take back a push", "last three pushes"] {
    expect tab.has_text(role(:dialog), words)
  }
}

test "in every field, the map, Push and Take back are in view, and stay put as tries are listed" {
  set_time_limit(3m)
  (tab, width) = (open_game(), each(1280, 390))
  tab.resize(width, 800)
  for place in Place.all {
    pick_field(tab, place.title)
    parts = [css("#map"), "Push!", "Take back", "Mend fences"]
    boxes = parts.map(part => tab.bounding_box(part))
    for box in boxes {
      expect 0.0 <= box.x and box.x + box.width <= F64(width)
      expect 0.0 <= box.y and box.y + box.height <= 800.0
    }

    for count in 1..=3 {
      for key in ["right", "space", "z"] { tab.press(key) }
      expect tries_shown(tab).size == count
      expect parts.map(part => tab.bounding_box(part)) == boxes
    }
  }
}

test "Take back stays put in the evening, and the report's buttons all fit" {
  set_time_limit(2m)
  (tab, width) = (open_game(), each(1280, 390))
  tab.resize(width, 800)
  morning = tab.bounding_box("Take back")

  // Using the sliders would scroll a phone's page.
  for _ in 0..3 {
    tab.press("space")
    finish_roll(tab)
  }

  frame = tab.bounding_box(role(:dialog))
  for button in tab.bounding_boxes(css("dialog footer button")) {
    expect frame.x < button.x and button.y + button.height < frame.y + frame.height
  }

  tab.click("See the field")
  expect tab.bounding_box("Take back") == morning
}

test "the help and the legend tell of mending" {
  tab = open_game()
  expect tab.has_text(css(".legend"), "Mended fence")
  tab.click("Help")
  for words in ["more than 1.3 m from", "any mending since", "£15 once, however often"] {
    expect tab.has_text(role(:dialog), words)
  }

  expect tab.has_text(css("dialog dl"), "Mend the fences")
}
