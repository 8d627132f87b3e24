import colors { ColorSupport }
import random
import extra/tui { Color, Frame, Run, Style }
import server/scenarios
import ./canvas { Canvas }
import ./launched { at_home, frame_of, launch, press, shows }
import ./picture
import ./platform { Direction, Winches }
import ./scene
import ./scripted
import ./shift { Shift }

test "on an xterm, the final picture's streaks, glint and ledges show" with scenarios {
  at_home(() => {
    game = launch("TERM=xterm --tower 7")
    game.resize(72, 22)
    press(game, "   ", "Clean panes 1 of 70")
    press(game, "pf", "Score 1 of 70")
    expect shows(game, "Streaks 3 ")
    visible = frame_of(game)
      .runs()[1..]
      .flat_map(line => line.filter(run => run.style.color != run.style.background))
      .map(run => run.text)
      .join("")
    expect (visible.count("║"), visible.count("//"), visible.count("▄")) == (3, 1, 10 * 43)
  })
}

// What's sent to a terminal for this color.
fn code_for(color: Color, support: ColorSupport) -> Text {
  tui.format_runs([Run { text: "x", style: Style { color } }], support)
}

// The glyphs that have their background's color with 16 colors, 256 or true color.
fn lost_glyphs(painted: Canvas) -> Text {
  var frame = Frame.new((painted.columns, painted.rows))
  var samples = Map<(Color, Color), Text>()
  var lost = ""
  painted.show(edit frame, 0, 0)
  for line in frame.runs() {
    for run in line {
      if not run.text.is_blank() { samples[(run.style.color, run.style.background)] = run.text }
    }
  }

  for (ink, paper), glyphs in samples {
    for support in [ColorSupport.ansi16, :ansi256, :true_color] {
      if code_for(ink, support) == code_for(paper, support) { lost.add("{glyphs} in {support}; ") }
    }
  }

  lost
}

test "the deck shows before a lit window" {
  var work = Shift.new(1)
  work.crank(:both, :up)
  while work.visitor is none { work.tick() }
  work.wipe()
  expect work.visitor?.pane == 0 and work.platform.deck_at(1).0 == 1
  expect lost_glyphs(scene.paint(work, 46, 21)) == ""
}

test "no glyph has its background's color, at work or in the final picture" (
  seed: u32,
  is_friday: Bool,
) {
  var work = if is_friday { Shift.for_day(:friday) } else { Shift.new(seed) }
  var rng = random.new(seed)
  stop_at = rng.below(shift.deadline)
  while work.now < stop_at {
    if rng.below(4) == 0 {
      work.crank(rng.choice(Winches.all) else never, rng.choice(Direction.all) else never)
    }

    scripted.carry_out(edit work, scripted.next_order(work))
    if rng.below(30) == 0 { expect lost_glyphs(scene.paint(work, 60, 36)) == "" }
  }

  dirt = work.at_nine().wall
  for rows in [22, 30, 36] {
    expect lost_glyphs(picture.paint(dirt.deposits, dirt.drips, 60, rows)) == ""
  }
}
