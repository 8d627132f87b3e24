import extra/tui { Frame }
import ./pane { Pane }

type Stain { pane: tower.PaneId, lane: tower.Lane }

test "every streak is in the picture, in its place, and there are no others" (
  stains: List<Stain>,
  drips: List<Drip>,
) {
  // The screen's rows, the row of the top floor's glass, and the rows that a floor takes.
  (rows, first_row, pitch) = each((22, 1, 2), (24, 2, 2), (35, 13, 2), (36, 4, 3), (60, 28, 3))
  var panes = List.filled_by(tower.pane_count, id => Pane.new(id % 5))
  for stain in stains { panes[stain.pane].stain(stain.lane) }
  var frame = Frame.new((43, rows))
  paint(Deposits { panes }, drips, 43, rows).show(edit frame, 0, 0)
  lines = frame.text().lines().map(line => line.pad_end(43).char_list())
  for pane in 0..70 {
    for lane in 0..5 {
      glyph = lines[first_row + pane / 7 * pitch][pane % 7 * 6 + 1 + lane]
      expect (glyph == '║') == stains.has(Stain { pane, lane })
    }
  }
}

test "the smallest picture has the roof and the puddle" {
  var frame = Frame.new((43, min_rows))
  deposits = Deposits { panes: List.filled(tower.pane_count, Pane.new(0)), street: 5 }
  paint(deposits, [], 43, min_rows).show(edit frame, 0, 0)
  text = frame.text()
  expect text.lines()[0].contains("████") and text.lines()[21].trim() == "≈≈≈"
}

test "with a streak in every lane and a drip on every spot, no streak is hidden at any height" {
  (columns, rows) = (each(43, 46, 84), each(22..38))
  var glass = Pane.new(each(0, 4)), drips = List<Drip>(), frame = Frame.new((columns, rows))
  for lane in 0..5 { glass.stain(lane) }
  for row in 0..tower.height {
    for column in 0..tower.width {
      drips.push(Drip { spot: tower.Spot { column, row }, load: 1 })
    }
  }

  deposits = Deposits { panes: List.filled(70, glass), street: 280 }
  paint(deposits, drips, columns, rows).show(edit frame, 0, 0)
  expect frame.text().count("║║║║║") == if rows < 36 { 70 } else { 140 }
  for line in frame.runs() {
    expect line.all(run => not run.text.contains("║") or run.style.color != run.style.background)
  }
}
