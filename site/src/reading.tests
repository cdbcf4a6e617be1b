// Ways for page tests to read back what's drawn.
import test_tabs { BrowserTab, css, open_tab }

pub fn open_with(pattern: Str) -> BrowserTab {
  tab = open_tab("/")
  tab.type("Pattern", "")
  tab.paste("Pattern", pattern)
  tab
}

pub fn in_cycle(number: Str, selector: Str) -> Text {
  css("[aria-label='Cycle {number}'] {selector}")
}
