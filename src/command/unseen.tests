// Shapes and grounds that can't be seen, or only just can, and the baths that they get.
import server/scenarios { CommandResult }
import ../main { ball, expect_run, hen, rivals_on_yellow, rivals_under_black }

test "a dot under the round end of a line is refused, whatever the ground" with scenarios {
  (width, end, ground) = each((2, "3,5", "red"), (12, "1,3", "black"))
  text = """
    {hen}
    {rivals_under_black}
    lines white width 0.6
    motif pin
      dot green 0,0 width {width}
      line white 0,0 {end} width {width}
    band to 100% in 4 panels
      ground {ground}
      motifs pin
    """
  stderr = "eggs: line 8: none of this shape would show: it's flat, or later shapes cover it\n"
  expect_run(text, CommandResult { exit_code: 2, stderr })
}

test "a thin rim gets its bath, and the smallest dot gets its wax" with scenarios {
  text = """
    {hen}
    {rivals_under_black}
    lines white width 0.6
    motif pin
      dot green 0,0 width 2.2
      line white 0,0 3,5 width 2
      dot white -3,-3 width 0.1
    band to 100% in 4 panels
      ground black
      motifs pin
    """
  stdout = """
    Dye order: white > green > black

    1. Wax what stays white, then dye the egg green.
       - band 1, pin, shape 2 (line)
       - band 1, pin, shape 3 (dot)
       - dividing lines
    2. Wax what stays green, then dye the egg black.
       - band 1, pin, shape 1 (dot)
    3. Melt the wax off. Whatever was left bare is black.

    """
  expect_run(text, CommandResult { stdout })
}

// Twelve panels shrink the eye to 50%. The white dot is then kept 0.4 wide, and covers a green one
// that was drawn up to 0.8 wide.
fn eye_design(dyes: Str, green_width: F64, panels: Int = 12, rows: Int = 1) -> Text {
  """
    {ball}
    {dyes}
    stylus 0.4
    lines white width 0.6
    motif eye least 10%
      dot yellow 0,0 width 20
      dot green 0,0 width {green_width}
      dot white 0,0 width 0.4
    band to 100% in {panels} panels
      ground red
      motifs eye
      rows {rows}
    """
}

test "a shape that's covered by one at stylus width costs no bath or dab, and spoils no order"
    with scenarios {
  stdout = """
    Dye order: white > yellow > red

    1. Wax what stays white, then dye the egg yellow.
       - band 1, eye, shape 3 (dot)
       - dividing lines
    2. Wax what stays yellow, then dye the egg red.
       - band 1, eye, shape 1 (dot)
    3. Melt the wax off. Whatever was left bare is red.

    Crowded motifs:
       - band 1, eye: 12 shrunk to 50%, fine shapes kept at stylus width

    """
  red_covers_green = """
    dye yellow #f7c520 covers white
    dye green #3f9b4b covers white yellow
    dye red #c4211d covers white yellow green
    """
  dyes = each(rivals_on_yellow, red_covers_green, "{rivals_on_yellow}\ndab green")
  expect_run(eye_design(dyes, each(0.7, 0.8)), CommandResult { stdout })
}

test "a shape that still has a rim in some copy needs its color" with scenarios {
  text =
    each(eye_design(rivals_on_yellow, 0.9), eye_design(rivals_on_yellow, 0.7, panels: 6, rows: 3))
  stderr = "eggs: no dye order works: neither green nor red can come after the other\n"
  expect_run(text, CommandResult { exit_code: 1, stderr })
}

test "a rim that's too thin to see costs no bath, and spoils no order" with scenarios {
  text = """
    {hen}
    dye red #c00 covers white
    lines white width 0.6
    dye black #000 covers {each("white", "white red")}
    stylus 0.6
    motif eye least 20%
      dot red 0,0 width 1.6
      dot white 0,0 width 0.8
    band to 100% in 68 panels
      ground black
      motifs eye
    """
  stdout = """
    Dye order: white > black

    1. Wax what stays white, then dye the egg black.
       - band 1, eye, shape 2 (dot)
       - dividing lines
    2. Melt the wax off. Whatever was left bare is black.

    Crowded motifs:
       - band 1, eye: 68 shrunk to 39%, fine shapes kept at stylus width

    """
  expect_run(text, CommandResult { stdout })
}

test "a rim and a ground of 0.06 mm each get their bath" with scenarios {
  text = """
    {ball}
    dye gold #fb2 covers white
    dye red #c00 covers white gold
    dye black #000 covers white gold red
    stylus 0.6
    lines white width 0.63
    motif eye least 20%
      dot red 0,0 width 1.6
      dot white 0,0 width 0.8
    band to 30%
      ground black
    band to 31%
      ground gold
    band to 69% in 64 panels
      ground black
      motifs eye
    band to 100%
      ground black
    """
  stdout = """
    Dye order: white > gold > red > black

    1. Wax what stays white, then dye the egg gold.
       - band 3, eye, shape 2 (dot)
       - dividing lines
    2. Wax what stays gold, then dye the egg red.
       - band 2, gold ground
    3. Wax what stays red, then dye the egg black.
       - band 3, eye, shape 1 (dot)
    4. Melt the wax off. Whatever was left bare is black.

    Crowded motifs:
       - band 3, eye: 64 shrunk to 45%, fine shapes kept at stylus width

    """
  expect_run(text, CommandResult { stdout })
}

test "a ground that the lines leave 0.005 mm of is refused" with scenarios {
  text = """
    {hen}
    dye red #c00 covers white
    dye black #000 covers white red
    stylus 0.8
    lines white width 0.8
    band to 50%
      ground black
    band to 51%
      ground red
    band to 100%
      ground black
    """
  stderr = "eggs: line 9: this band's fields are narrower than its lines\n"
  expect_run(text, CommandResult { exit_code: 2, stderr })
}
