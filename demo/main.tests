test "the sample keeps its one usable window" {
  expect report(sample).lines() == [
    `{"version":2,"theme":"light","windows":[{"focus":"notes",`
      + `"panes":[{"type":"editor","id":"notes","file":"notes.md","line":1},`
      + `{"type":"terminal","folder":"src"}]}],"font_size":14}`,
    `reset /theme, because it must be one of "light", "dark"`,
    `  it was "solarized"`,
    `reset /windows/0/focus, because it refers to the "pane" "draft", which wasn't there`,
    `  it was "draft"`,
    "reset /windows/0/panes/0/line, because it must be an integer of at least 1",
    "  it was -4",
    "dropped /windows/0/panes/1, because /windows/0/panes/1/file must be a string with a length of at least 1",
    `  it was {"type":"editor","id":"draft","file":null,"line":10}`,
    "dropped /windows/1, because /windows/1/panes has 0 usable entries, but needs 1 "
      + `(/windows/1/panes/0/type must be one of "editor", "terminal")`,
    `  it was {"panes":[{"type":"hologram"}]}`,
    "filled in /font_size, which was missing",
  ]
}

test "the focus is dropped if no pane has an id" {
  source = `{"version":2,"windows":[{"focus":"draft","panes":[{"type":"terminal"}]}]}`
  expect report(source).lines()[0]
    == `{"version":2,"windows":[{"panes":[{"type":"terminal"}]}],"theme":"light","font_size":14}`
}

test "a workspace from a later version is refused" {
  expect report(`{"version":3,"windows":[]}`) fails salvage.Refusal { .. }
}

test "one pane that's nested far too deeply doesn't cost the workspace" {
  pane = "[".repeat(5_000) + "]".repeat(5_000)
  source = `{"version":2,"windows":[{"panes":[{"type":"terminal"},` + pane + "]}]}"
  expect report(source).lines()[0]
    == `{"version":2,"windows":[{"panes":[{"type":"terminal"}]}],"theme":"light","font_size":14}`
}
