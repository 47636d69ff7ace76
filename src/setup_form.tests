fn refusal(form: Form) -> Text {
  _ = form.parse() catch invalid { return invalid.message }
  "none"
}

test "a form that isn't changed gives the same setup" (setup: Setup) {
  expect Form.new(setup).parse() == setup
}

test "lengths are typed in millimeters" {
  form = Form { ..Form.new(Setup {}), page_width: " 304.8 ", gap: "0" }
  expect form.parse() == Setup { page_width: 3048, gap: 0 }
}

test "a length that's malformed, too fine or out of range is refused" {
  form = Form { ..Form.new(Setup {}), page_width: each("", "wide", "30.48", "0", "-1", "2000.1") }
  expect refusal(form) == "The page width must be from 0.1 to 2000 mm, with one decimal at most."
}

test "the margins and the fold have to leave some of the page" {
  usual = Form.new(Setup {})
  expect refusal(Form { ..usual, margin: "150" }).contains("margin must be from 0 to 149.9 mm")
  expect refusal(Form { ..usual, fold: "300" }).contains("fold must be from 0 to 299.9 mm")
}

test "the resolution is a whole number" {
  form = Form { ..Form.new(Setup {}), dpi: each("0", "299.5", "100001") }
  expect refusal(form).contains("resolution")
}
