// The crabs' cards, and the probe whose figures a child holds against them.
import random
import test_tabs { BrowserTab, css, wait }
import ./helpers { finger, middle_of, mouse, open_page, open_shore, second_finger }

with test_tabs

test "the probe reads water and not rock, and a crab's card gives its limits" {
  set_time_limit(40m)
  tab = open_shore()
  mouse.move_to(tab, :shore(15, 18))
  expect tab.texts(css(".probe")) == ["14°C · 35‰ salt · 100% oxygen"]
  mouse.move_to(tab, :shore(70, 15))
  expect tab.count(css(".probe")) == 0
  tab.hover("Red crab")
  wait(300ms)
  expect tab.is_visible("It needs 30 to 43‰ salt, at most 26°C, and at least 45% oxygen.")
}

fn cards_on(tab: BrowserTab) -> List<Text> { tab.texts(css(".species .floating-panel")) }

test "a tap opens a crab's card, until the next tap on that name" {
  set_time_limit(40m)
  tab = open_page(1024, 768, is_touch: true)
  tab.tap("Red crab")
  for time in [0s, 3s] {
    wait(time)
    expect cards_on(tab) == ["It needs 30 to 43‰ salt, at most 26°C, and at least 45% oxygen."]
  }

  tab.tap("Green crab")
  wait(1s)
  expect cards_on(tab) == ["It needs 18 to 52‰ salt, at most 32°C, and at least 30% oxygen."]
  tab.tap("Green crab")
  wait(1s)
  expect cards_on(tab) == []
}

test "after any taps, the card that shows is the one a mouse gets, for a name that was just tapped" {
  set_time_limit(40m)
  tab = open_page()
  names = tab.texts(css(".species button"))
  var cards = List<List<Text>>()
  for name in names {
    tab.hover(name)
    wait(1s)
    cards.push(cards_on(tab))
    tab.hover("Pause")
    wait(1s)
  }

  expect cards.size == 3 and cards.all(card => card.size == 1)
  if each(false, true) { finger.down(tab, :picture(600.0, 200.0)) }
  targets = names + ["Heat", css("canvas"), css("h1")]
  var rng = random.new(4), open: Int? = none
  for _ in 0..30 {
    index = rng.below(targets.size)
    second_finger.press(tab, :on(targets[index]))
    wait(200ms)
    open = if index < names.size and open != index { some(index) } else { none }
    expect cards_on(tab) == (open.map(shown => cards[shown]) else [])
  }
}

test "a tapped card looks like the mouse's, and a tap on it closes it and presses nothing beneath" {
  set_time_limit(40m)
  tab = open_page(390, 700, is_touch: true)
  (x, y) = middle_of(tab, "Keep going")

  // The mouse goes first, since a hover within a tenth of a second of a tap may open no card.
  tab.hover("Green crab")
  wait(1s)
  hovered = tab.bounding_box(css(".floating-panel"))
  tab.hover("Hurry")
  wait(1s)
  tab.tap("Green crab")
  card = tab.bounding_box(css(".species .floating-panel"))
  expect (hovered.x, hovered.width, hovered.height) == (card.x, card.width, card.height)
  expect card.x < x < card.x + card.width and card.y < y < card.y + card.height
  finger.press(tab, :anywhere(x, y))
  expect cards_on(tab) == [] and not tab.is_checked("Keep going")
}
