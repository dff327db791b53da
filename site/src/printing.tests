import test_tabs { css }
import ./page_helpers { open_small, star, starred }
import ./trial_helpers { twice_setting }

with test_tabs

test "the printout has the board, its order and the phrases' times" {
  tab = open_small("want more x3\njuice\nstop help")
  tab.click("Columns")
  tab.click("Print")
  expect tab.texts(css(".paper .word")) == ["I", "want", "go", "more", "stop", "help"]
  expect tab.texts(css(".scan-order")) == ["Scan in this order: 1 Yellow 2 Green 3 Blue"]
  expect tab.texts(css(".group-list li"))
    == ["1 Yellow I, more, help", "2 Green want", "3 Blue go, stop"]
  expect tab.texts(css(".phrase-list li")) == ["want more 7.0 s", "stop help 14.0 s"]
  expect tab.texts(css(".how li"))[0] == "Point to each group in turn, for 2.0 s each."

  tab.click("With a guide for helpers")
  expect not tab.is_visible(css(".guide"))
}

test "printing from any screen gives the board, and none of the controls" {
  set_time_limit(120s)
  tab = open_small()
  expect not tab.is_visible(css(".paper"))
  tab.set_printing(true)
  expect tab.texts(css(".word")) == ["I", "want", "go", "more", "stop", "help"]
  expect not tab.is_visible(css("button"))
}

test "printing from Plan has the stars, and leaves out a notice" {
  set_time_limit(120s)
  tab = open_small()
  star(tab, ["stop"])
  tab.click("Columns")
  expect tab.is_visible(css(".toast"))
  tab.set_printing(true)
  expect starred(tab, place: ".paper") == ["stop"] and not tab.is_visible(css(".toast"))
}

test "the guide asks for a second pass just when the child has one" {
  (is_on, last_steps) = each<(Bool, List<Text>)>(
    (false, ["If you reach the end and I haven’t signaled, start over from group 1."]),
    (
      true,
      [
        "If I haven’t signaled by a group’s last word, go through its words a second time.",
        "If I still haven’t signaled, or you pass the last group, start over from group 1.",
      ],
    ),
  )

  tab = open_small()
  tab.click("Try it")
  if is_on { tab.click(twice_setting) }
  tab.click("Print")
  steps = tab.texts(css(".how li"))
  expect steps[3..] == last_steps
    and steps[..3] == [
      "Point to each group in turn, for 2.0 s each.",
      "When I signal, point to each of its words. If it has only one, that’s my word.",
      "When I signal again, say the word. Then start over from group 1.",
    ]
}
