test "a preview doesn't read the file out of turn, or wait forever"
    with LastParse = caches.empty(), PreviewLine = Line() {
  lines.take_turn(PreviewLine, :busy_with_previews, () => {
    expect load("next.json") fails :busy_with_previews
  })
}
