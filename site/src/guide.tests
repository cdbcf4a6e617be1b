import test_tabs { css, open_tab }
import ./page_helpers { in_cycle }

with test_tabs

test "every example and every sign's sample unfolds" {
  tab = open_tab("/")
  for example in Example.all {
    tab.click(example.title)
    expect tab.value("Pattern") == example.pattern and tab.texts(css(".mistake")) == [""]
  }

  for sign in Sign.all {
    tab.click("Try {sign.pattern}")
    expect tab.value("Pattern") == sign.pattern and tab.texts(css(".mistake")) == [""]
  }

  expect tab.texts(in_cycle("1", ".hit b")) == ["bd", "bd", "hh", "hh", "hh"]
}

test "an example has a held sound, and so does the slash's sample" {
  tab = open_tab("/")
  tab.click("Held notes")
  expect tab.texts(in_cycle("2", ".held b")) == ["…c3", "…g4"]
  tab.click("Try [c e g]/2")
  expect tab.texts(in_cycle("2", ".held b")) == ["…e"]
}

test "the guide has a star with a list" {
  tab = open_tab("/")
  tab.click("Try hh*<2!3 4>")
  expect ["1", "2", "3", "4"].map(cycle => tab.count(in_cycle(cycle, ".hit"))) == [2, 2, 2, 4]
}
