import test_tabs { BrowserTab, css }
import ../helpers { card, open_and_play_to_end, score, stamps_won }

with test_tabs

fn caption(tab: BrowserTab) -> List<Text> { tab.texts(css(".rhythm strong")) }

// Both boots land at 1.480 s, after a right.
test "a jump on both boots isn't walking, and wins no stamp" {
  tab = open_and_play_to_end("loofah", 155, 195, 30)
  expect score(tab)[..2] == ["10", "Stagger"] and stamps_won(tab).is_empty()
  expect card(tab)[..2] == ["It staggered to the sea!", "That took 10 steps and 4.8 seconds."]
}

// Both boots land at 2.664 s.
test "a jump that follows a left boot isn't walking, and wins no stamp" {
  tab = open_and_play_to_end("steam", 140, 150, 26)
  expect score(tab)[..2] == ["11", "Stagger"] and stamps_won(tab).is_empty()
  expect card(tab)[0] == "It staggered to the sea!"
}

// Both boots land at 0.772 s and again at 1.272 s. The next two landings alternate, by 2.6 s.
test "four landings with a jump among them are a stagger" {
  tab = open_and_play_to_end("lather", 225, 190, 14)
  expect card(tab)[0] == "It toppled backward." and score(tab)[..2] == ["4", "Stagger"]
  tab.type("Rewind", "2600")
  expect score(tab)[..2] == ["2", "Stagger"]
}

// Both boots land at 1.446 s, the right one on the curb.
test "a boot that lands as the other is caught isn't a step" {
  tab = open_and_play_to_end("tepid", 160, 175, 27)
  expect card(tab)[0] == "It tripped on the curb." and score(tab)[0] == "3"
}

// Both boots land at 5.014 s, the left one on the curb, after a gallop.
test "the clear boot of a jump is a landing, whichever one is caught" {
  tab = open_and_play_to_end("last_drop", 135, 210, 20)
  expect card(tab)[0] == "It tripped on the curb." and card(tab)[1].starts_with("The left boot")
  expect score(tab)[..2] == ["12", "Stagger"] and tab.count(css(".now .print")) == 15
}

// The right lands at 0.754 s, and the left at 0.756 s.
test "landings 2 ms apart are separate" {
  tab = open_and_play_to_end("lather", 240, 160, 20)
  expect card(tab)[0] == "Down the drain." and score(tab)[..2] == ["7", "Limp"]
}

// It gallops, slows to a stroll, and arrives at 6.012 s.
test "at the sea the score names the whole walk, and before that the last four landings" {
  tab = open_and_play_to_end("lather", 185, 130, 30)
  expect score(tab)[..2] == ["13", "Gallop"] and tab.texts(css(".score .gait-gallop")) == ["Gallop"]
  expect card(tab)[0] == "It galloped to the sea!" and stamps_won(tab) == ["Gallop"]
  expect caption(tab) == ["Stroll."]
  for (time, named) in [(5900, "Stroll"), (6000, "Stroll"), (6020, "Gallop")] {
    tab.type("Rewind", "{time}")
    expect score(tab)[1] == named and caption(tab) == ["Stroll."]
  }
}

test "a stagger that ends in a gallop is scored as a stagger" {
  tab = open_and_play_to_end("lather", 100, 135, 8)
  expect score(tab)[..2] == ["16", "Stagger"] and caption(tab) == ["Gallop."]
  expect card(tab)[0] == "It staggered to the sea!" and stamps_won(tab).is_empty()
}

test "a stroll all the way is scored as a stroll" {
  tab = open_and_play_to_end("lather", 180, 120, 12)
  expect score(tab)[..2] == ["15", "Stroll"] and stamps_won(tab) == ["Stroll"]
}

// Both boots land at 0.744 s, the left in front.
test "a tub can walk on from a jump, and win a stamp" {
  tab = open_and_play_to_end("lather", 235, 130, 20)
  expect card(tab)[..2] == ["It strolled to the sea!", "That took 12 steps and 7.7 seconds."]
  expect stamps_won(tab) == ["Stroll"]
}
