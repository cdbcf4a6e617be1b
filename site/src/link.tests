import test_tabs { css, open_tab }
import ./page_helpers { in_cycle, open_with }

with test_tabs

test "a copied link opens the same pattern, whatever signs it has" {
  pattern = "f#4 <ü [~ b*2]>,  c(3,8)/2@2 _! % + &"
  tab = open_with(pattern)
  tab.click("Copy link")
  expect tab.is_visible("Copied a link to this pattern.")
  copied = tab.copied() else ""
  expect copied.starts_with("http") and copied.ends_with(tab.address())
  expect open_tab(tab.address(), browser: "friend").value("Pattern") == pattern
}

test "a reload keeps the pattern, even an empty one" {
  tab = open_with("a b")
  tab.reload()
  expect tab.texts(in_cycle("1", ".hit b")) == ["a", "b"]
  tab.type("Pattern", "")
  tab.reload()
  expect tab.value("Pattern") == ""
}

test "Back brings back what an example replaced" {
  tab = open_with("mine")
  tab.click("Melody")
  tab.click("Melody")
  tab.back()
  expect tab.value("Pattern") == "mine" and tab.texts(in_cycle("1", ".hit b")) == ["mine"]
  tab.back()
  expect tab.value("Pattern") == session.first_pattern
}

test "a link to a pattern with a mistake shows the mistake" {
  tab = open_tab("/#pattern=a%20%5B")
  expect tab.texts(css(".mistake")) == ["This [ is never closed. It needs a ]."]
}
