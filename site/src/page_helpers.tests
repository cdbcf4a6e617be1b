// What the page tests share: ways to drive the page, and to read back what's drawn.
import test_tabs { BrowserTab, css, open_tab }

pub const thirty_five_cycles = "<a b c d e> <t u v w x y z>"

pub fn open_with(pattern: Str) -> BrowserTab {
  tab = open_tab("/")
  tab.type("Pattern", "")
  tab.paste("Pattern", pattern)
  tab
}

pub fn go_to(tab: BrowserTab, cycle: Str) {
  tab.type("Go to cycle", cycle)
  tab.click("Go")
}

pub fn in_cycle(number: Str, selector: Str) -> Text {
  css("[aria-label='Cycle {number}'] {selector}")
}

// The words and signs in the field that have this kind of mark, run together.
pub fn marked(tab: BrowserTab, kind: Str) -> Text { tab.texts(css(".colored .{kind}")).join("") }

pub fn marked_rows(tab: BrowserTab) -> List<Text> { tab.texts(css("[aria-current=true] .number")) }
