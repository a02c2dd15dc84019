import test_tabs { BrowserTab, open_tab }
import ./reading { bract_length }

fn sizes(tab: BrowserTab, shape: Str) -> List<Text> {
  Note.all.map(note => bract_length(tab, "{shape}[data-note={note.name}]"))
}

test "a lot's bracts follow its scores, under a tracing of the original's" with test_tabs {
  tab = open_tab("/")
  tab.click("Fruit of lot C: 1")
  expect sizes(tab, ".ink-3 .bract") == ["0.40", "0.40", "0.20", "0.80"]
  expect sizes(tab, ".ink-3 .tracing") == ["0.80", "0.40", "0.60", "0.40"]
  expect sizes(tab, ".verso .bract") == sizes(tab, ".ink-3 .tracing")
}
