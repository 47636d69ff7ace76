import server/scenarios
import ./driver { Driver, screen_after, six_pictures, text_after }
import ./keys { clear, down, escape }
import ./scenes { launch, press, quit, screen, with_wedding }

fn refusal(form: Form) -> Text {
  _ = form.parse() catch invalid { return invalid.message }
  "none"
}

test "a form that isn't changed gives the same setup" (setup: Setup) {
  expect Form.new(setup).parse() == setup
}

test "lengths are typed in millimeters" {
  form = Form { ..Form.new(Setup {}), page_width: " 304.8 ", gap: "0" }
  expect form.parse() == Setup { page_width: 3048, gap: 0 }
}

test "a length that's malformed, too fine or out of range is refused" {
  form = Form { ..Form.new(Setup {}), page_width: each("", "wide", "30.48", "0", "-1", "2000.1") }
  expect refusal(form) == "The page width must be from 0.1 to 2000 mm, with one decimal at most."
}

test "the margins and the fold have to leave some of the page" {
  usual = Form.new(Setup {})
  expect refusal(Form { ..usual, margin: "150" }).contains("margin must be from 0 to 149.9 mm")
  expect refusal(Form { ..usual, fold: "300" }).contains("fold must be from 0 to 299.9 mm")
}

test "the resolution is a whole number" {
  form = Form { ..Form.new(Setup {}), dpi: each("0", "299.5", "100001") }
  expect refusal(form).contains("resolution")
}

// The form on the screen

test "each field of the setup shows and sets what its title says" {
  fields = [
    ("Width of one page (mm)", "300", "250"),
    ("Height (mm)", "300", "200"),
    ("Outer margin (mm)", "15", "7"),
    ("Gap between pictures (mm)", "4", "2.5"),
    ("Lost in the fold, per page (mm)", "10", "6"),
    ("Print resolution (dpi)", "300", "240"),
  ]
  var driver = Driver(six_pictures())
  _ = driver.press("p")
  for (title, starting, typed) in fields {
    expect text_after(driver.press(""), title).words().first() == starting
    expect text_after(driver.press("{clear}{typed}\t"), title).words().first() == typed
  }

  expect driver.press("\r").contains("250 × 200 mm pages, 240 dpi")
  expect driver.app.album.setup
    == Setup { page_width: 2500, page_height: 2000, margin: 70, gap: 25, fold: 60, dpi: 240 }
}

test "the setup opens with the album's values, and stays on the same spread" {
  var driver = Driver(six_pictures())
  expect driver.press("np{clear}250\r").contains("Spread 2 of 2")
  expect text_after(driver.press("p"), "Width of one page (mm)").words().first() == "250"
  expect screen_after("nrbp\t\t\t{clear}280\r").contains("on spread 2 wouldn't fit")
}

test "a higher resolution flags more pictures, and can be undone" {
  var driver = Driver(six_pictures())
  screen = driver.press("rp{down.repeat(5)}{clear}600\r")
  expect screen.contains("Below 600 dpi: #1") and not screen.contains("Page setup")
  expect not driver.press("u").contains("Below")
}

test "a setup that's refused stays open, and changes nothing" {
  var driver = Driver(six_pictures())
  expect driver.press("rbp{clear}wide\r").contains("The page width must be")
  expect driver.press("{clear}300\t\t\t{clear}280\r").contains("on spread 1 wouldn't fit")
  expect not driver.press(escape).contains("Page setup") and driver.app.album.setup.gap == 40
}

test "in the setup, q is typed into the field and doesn't quit" with scenarios {
  with_wedding(() => {
    program = launch()
    press(program, "rpq", "300q")
    expect program.wait_for_exit(1s) is none
    expect screen(program).cut_text("Width of one page (mm)").1?.words().first() == "300q"

    press(program, "\r", "The page width must be from 0.1 to 2000 mm")
    expect screen(program).contains("Page setup")
    program.type_text(escape)
    expect quit(program) == 0
  })
}
