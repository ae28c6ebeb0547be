import test_tabs { css, open_tab }

with test_tabs

test "the address chooses the house" {
  walls = open_tab("/?house=7").attribute(css(".walls"), "d")
  expect open_tab("/?house=7").attribute(css(".walls"), "d") == walls
  tab = open_tab("/?house=8")
  expect tab.is_visible("8 Crooked Lane") and tab.attribute(css(".walls"), "d") != walls
}

test "an address that isn't on the street gives the first house" {
  for address in ["/", "/?house=0", "/?house=1000", "/?house=soup"] {
    expect open_tab(address).is_visible("13 Crooked Lane")
  }
}
