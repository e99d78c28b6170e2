// These tests read the colors that each kind of terminal is sent.
import server/scenarios
import ./driving { expect_shown, frame_of, open_game, play, screen_of }
import ./main
import ./reading { Glyph, as_sent, glyphs }
import ./sitting { Sitting }

test "with sixteen colors, the edge that leads to plum has plum's own tint" with scenarios {
  scenarios.run(main.main, autostart: false, settings: [each("TERM=xterm", "TERM=linux")], () => {
    pips = open_game("--seed 5")
    opening = glyphs(frame_of(pips))

    // Each face is read at its top right corner, which is out of the glare. Plum starts against the
    // felt, at the top of the cross.
    [mint, sky, rose, sand] = [10, 22, 34, 46].map(column => opening[8][column].style.background)
      else panic("there are four")
    (snow, felt_now) = (opening[14][22].style.background, opening[2][22].style.background)
    above_mint = opening[7][10]
    expect above_mint.char == '╍' and above_mint.style.color != sky

    play(pips, [(" ", 24)])
    expect_shown(pips, ["Landed"])
    plum = glyphs(frame_of(pips))[2][22].style.background
    expect plum == above_mint.style.color
    expect Set.of([snow, plum, rose, mint, sky, sand, felt_now]).size == 7
  })
}

test "the screen's text is the same with 256 colors, with sixteen and with none" with scenarios {
  setting = each("TERM=xterm-256color", "TERM=xterm", "NO_COLOR=1")
  var expected = Sitting.new(5)
  opening = expected.screen()
  expected.play("waaw", 24)
  landed = expected.screen()
  scenarios.run(main.main, autostart: false, settings: [setting], () => {
    pips = open_game("--seed 5")
    expect screen_of(pips) == opening
    play(pips, [("waaw", 24)])
    expect_shown(pips, ["Landed"])
    expect screen_of(pips) == landed
  })
}

// What the terminal is sent for a blank of this color.
fn swatch(color: Color, support: ColorSupport) -> Text {
  as_sent([Glyph { char: ' ', style: Style { background: color } }], support)
}

fn backgrounds(support: ColorSupport) -> List<Color> {
  Face.all.map(face => tint_for(face, support)) + [felt, glare, dog.background]
}

test "the faces, the felt, the glare and the dog each have their own number in the palette" (
  support: ColorSupport,
) {
  expect Set.of(backgrounds(support)).size == 9
}

test "with 256 colors or more, the faces, the felt, the glare and the dog all look different" {
  support: ColorSupport = each(:ansi256, :true_color)
  expect Set.of(backgrounds(support).map(ground => swatch(ground, support))).size == 9
}

test "with sixteen colors, the glare is sand's yellow" {
  expect swatch(glare, :ansi16) == swatch(tint_for(:sand, :ansi16), :ansi16)
}

test "with sixteen colors or more, no two faces share a tint, and none has the felt's" {
  support: ColorSupport = each(:ansi16, :ansi256, :true_color)
  grounds = Face.all.map(face => tint_for(face, support)) + [felt]
  expect Set.of(grounds.map(ground => swatch(ground, support))).size == 7
}

test "with sixteen colors or more, the pips, the dog and the glare's marks show on every face" {
  support: ColorSupport = each(:ansi16, :ansi256, :true_color)
  ground = tint_for(each(Face.all), support)
  for (mark, behind) in [
    (ink, ground),
    (faint_ink, ground),
    (dog.background, ground),
    (dog.color, dog.background),
    (alarm, glare),
    (faint_ink, glare),
  ] {
    expect swatch(mark, support) != swatch(behind, support)
  }
}
