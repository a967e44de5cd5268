import test_tabs { css }
import ../pages { click_square, csv_rows, empty_show, enter, open_with, point, saved_plan }
import ../rules/handmade { crowded_exit, long_hall, rect, small_show }
import ../rules/sample { sample_plan }
import ../rules/trouble { Problem }

with test_tabs

test "a new booth's effect shows before the click, stays after it, and is reversed by Undo" {
  var plan = empty_show()
  plan.limits.dead_end = 2
  tab = open_with(plan)
  tab.click("Booths")

  // The booth covers nine of Exit A's 36 squares, and turns two more toward B. That leaves A with
  // 25 of the 63 open squares, and a share of 28.57 of the 72 visitors, which is rounded up.
  point(tab, 2, 3)
  effect: List<Text> = [
    "Breaks a limit: Dead end of 3 m",
    "Makes a dead end of 3 m",
    "The longest walk goes from 8.1 m to 9.1 m",
  ]
  expect tab.has_text(css(".impact h2"), "If you do this")
  expect tab.texts(css(".impact .badge")) == ["+1 booth"]
  expect tab.texts(css(".impact li")) == effect
  expect tab.texts(css(".exit-load .change")) == ["−7", "+7"]

  click_square(tab, 2, 3)
  expect tab.has_text(css(".impact h2"), "Your last change")
  expect tab.texts(css(".impact li")) == effect

  tab.click("Undo")
  expect tab.texts(css(".impact .badge")) == ["−1 booth"]
  expect tab.texts(css(".impact li"))[..2]
    == ["No new or worse trouble in any check", "Removes a dead end of 3 m"]
}

test "with an exit closed, a change is compared with that same check" {
  tab = open_with(small_show())
  tab.click(css(".checks b", text: "Exit A closed"))
  tab.click("Hall and limits")
  tab.type("Visitors at once", "270")
  tab.click("Results")
  expect tab.texts(css("[data-exit=b] .change")) == ["−18"]
  expect tab.texts(css(".impact li"))
    == ["No new or worse trouble in any check", "No dead end changes in length"]
}

test "a change that only cuts more people off isn't called harmless" {
  var plan = small_show()
  plan.limits.people_per_door = 999
  tab = open_with(plan)
  tab.click("Hall and limits")
  tab.type("Visitors at once", "330")
  tab.click("Results")
  expect tab.texts(css(".impact li"))
    == ["Breaks a limit: Floor with no way out, for 132 visitors", "No dead end changes in length"]
}

test "a booth that leaves its neighbor too far out isn't called harmless" {
  tab = open_with(long_hall(booths: [rect(9, 0, 3, 3)]))
  tab.click("Booths")
  point(tab, 6, 0)
  expect tab.texts(css(".impact li"))
    == ["Booth 1: Second exit too far", "No dead end changes in length"]
}

test "a second booth in front of an exit is counted against it" {
  tab = open_with(crowded_exit(5))
  click_square(tab, 17, 7)
  tab.press("delete")
  expect tab.texts(css(".impact .danger")) == []
  tab.click("Booths")
  point(tab, 17, 7)
  expect tab.texts(css(".impact .danger"))
    == ["Breaks a limit: 2 booths in front of exit B", "Booth 2: In front of an exit"]
}

test "the card lists three setbacks, with the exit that's closed for each, and counts the rest" {
  set_time_limit(120s)
  tab = open_with(sample_plan())
  tab.click("Hall and limits")
  enter(tab, "People per 1 m door", "100")
  tab.click("Results")
  expect tab.texts(css(".impact h2")) == ["Your last change"]
  expect tab.texts(css(".impact li")) == [
    "With Exit A closed: Exit C is overloaded, with 636 people",
    "With Exit A closed: Exit D is overloaded, with 487 people",
    "With Exit B closed: Exit A is overloaded, with 557 people",
    "and 5 more",
    "No dead end changes in length",
  ]
  overloads = Review(saved_plan(tab)).checks
    .map(check => check.trouble.count(spot => spot.problem is :overload(_, _)))
  expect overloads[0] == 0 and overloads.sum() == 8
}

test "a booth that's moved further over the walking limit counts, though its verdict hides that" {
  var plan = long_hall(booths: [rect(12, 0, 3, 3)])
  plan.limits.clear_at_exits = 20
  tab = open_with(plan)
  expect csv_rows(tab).map(row => (row[5], row[8])) == [("12", "In front of an exit")]
  tab.click("Plan")
  click_square(tab, 13, 1)
  (key, rest) = each(("left", "and 1 more"), ("right", "and 2 more"))
  tab.press(key)
  expect setbacks(Review(plan), Review(saved_plan(tab))).size == 4
  expect tab.texts(css(".impact .danger")).last() == rest
  expect csv_rows(tab)[0][8] == "In front of an exit"
}

type Figure = Int where 2 <= it <= 999

// The match has to cover every kind of problem. Lengths are given in whole meters.
fn with_figure(problem: Problem, figure: Figure) -> Problem {
  match problem {
    :cut_off(_) => :cut_off(figure)
    :booths_cut_off(_) => :booths_cut_off(figure)
    :overload(exit, _) => :overload(exit, figure)
    :booths_in_front(exit, _) => :booths_in_front(exit, figure)
    :dead_end(_) => :dead_end(figure * 100)
    :long_walk(_) => :long_walk(figure * 100)
    :narrow_aisle(_) => :narrow_aisle(figure * 100)
  }
}

test "every kind of setback gives its figure" (setback: Setback, figure: Figure) {
  line = describe_setback(Setback { ..setback, problem: with_figure(setback.problem, figure) })
  expect line.contains(" {figure} ")
}
