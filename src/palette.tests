// These tests read the colors that each kind of terminal is sent.
import extra/tui { Run }
import server/scenarios
import ./driving { expect_shown, frame_of, open_game, play }
import ./main
import ./reading { glyphs }

test "with sixteen colors, the edge that leads to plum has plum's own tint" with scenarios {
  scenarios.run(main.main, autostart: false, settings: [each("TERM=xterm", "TERM=linux")], () => {
    pips = open_game("--seed 5")
    opening = glyphs(frame_of(pips))

    // Each face is read at its top right corner, which is out of the glare. Plum starts against the
    // felt, at the top of the cross.
    [mint, sky, rose, sand] = [10, 22, 34, 46].map(column => opening[8][column].style.background)
      else panic("there are four")
    (snow, felt_now) = (opening[14][22].style.background, opening[2][22].style.background)
    above_mint = opening[7][10]
    expect above_mint.char == '╍' and above_mint.style.color != sky

    play(pips, [(" ", 24)])
    expect_shown(pips, ["Landed"])
    plum = glyphs(frame_of(pips))[2][22].style.background
    expect plum == above_mint.style.color
    expect Set.of([snow, plum, rose, mint, sky, sand, felt_now]).size == 7
  })
}

// The library sends the nearest color that the terminal has, so two may come out as one.
fn as_sent(color: Color, support: ColorSupport) -> Text {
  tui.format_runs([Run { text: " ", style: Style { background: color } }], support)
}

test "with sixteen colors or more, no two faces share a tint, and none has the felt's" {
  support: ColorSupport = each(:ansi16, :ansi256, :true_color)
  grounds = Face.all.map(face => tint(face, support)) + [felt]
  expect Set.of(grounds.map(ground => as_sent(ground, support))).size == 7
}

test "with sixteen colors or more, the pips, the dog and the glare's marks show on every face" {
  support: ColorSupport = each(:ansi16, :ansi256, :true_color)
  ground = tint(each(Face.all), support)
  for (mark, behind) in [
    (ink, ground),
    (faint_ink, ground),
    (dog.background, ground),
    (dog.color, dog.background),
    (alarm, glare),
    (faint_ink, glare),
  ] {
    expect as_sent(mark, support) != as_sent(behind, support)
  }
}
