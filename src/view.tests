// A Session runs the view with no terminal.

fn render(edit session: ui.Session, edit app: App) -> Text {
  session.render((edit provider) => with ui.View = edit provider { show(edit app) }).text()
}

test "a tall screen shows the gaps in all ten ledges" {
  var app = App.new(1), session = ui.Session.new((80, 40))
  expect render(edit session, edit app).count("▽") == 20
}

test "a screen of any size can be drawn" (columns: u8, rows: u8) {
  var app = App.new(1), session = ui.Session.new((Int(columns), Int(rows)))
  _ = render(edit session, edit app)
}
