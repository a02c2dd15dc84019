import test_tabs { BrowserTab, css, open_tab }

fn sizes(tab: BrowserTab, shape: Str) -> List<Text?> {
  var found = List<Text?>()
  for note in Note.all {
    found.push(tab.attribute(css("{shape}[data-note={note.name}]"), "transform"))
  }

  found
}

test "a lot's bracts follow its scores, under a tracing of the original's" with test_tabs {
  tab = open_tab("/")
  tab.click("Fruit of lot C: 1")
  expect sizes(tab, ".ink-3 .bract") == ["scale(0.4)", "scale(0.4)", "scale(0.2)", "scale(0.8)"]
  expect sizes(tab, ".ink-3 .tracing") == ["scale(0.8)", "scale(0.4)", "scale(0.6)", "scale(0.4)"]
  expect sizes(tab, ".verso .bract") == sizes(tab, ".ink-3 .tracing")
}
