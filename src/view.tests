test "the screen says what each stitch does" {
  var session = ui.Session.new((80, 24))
  frame = session.render((edit provider) => with ui.View = edit provider { show() })
  expect frame.text().contains("inc uses 1 and makes 2")
}
