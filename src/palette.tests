import extra/tui
import server/scenarios
import ./saving { at_home, frame_of, open_game, press, shows }

test "on an xterm, the final picture's streaks, glint and ledges show" with scenarios {
  at_home(() => {
    game = open_game("TERM=xterm --tower 7")
    game.resize(72, 22)
    press(game, "   ", "Clean panes 1 of 70")
    press(game, "pf", "Score 1 of 70")
    expect shows(game, "Streaks 3 ")
    visible = frame_of(game)
      .runs()[1..]
      .flat_map(line => line.filter(run => run.style.color != run.style.background))
      .map(run => run.text)
      .join("")
    expect (visible.count("║"), visible.count("//"), visible.count("▄")) == (3, 1, 10 * 43)
  })
}
