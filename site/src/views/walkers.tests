import test_tabs { BrowserTab, css, wait }
import ../pages { open_with }
import ../rules/handmade { small_show }

with test_tabs

fn dot_count(tab: BrowserTab) -> Int {
  (tab.attribute(css(".walkers"), "d") else "").bytes.count(byte => byte == 'M')
}

test "a drill empties the hall, ends by itself, and can be run again" {
  tab = open_with(small_show())
  for _ in 0..2 {
    tab.click("Run a drill")

    // After about 5.7 m, only the four squares that are deepest in the dead end are still walking.
    wait(1050ms)
    expect dot_count(tab) == 4
    wait(1s)
    expect tab.count(css(".walkers")) == 0
  }
}
