// A Session runs the view with no terminal.
import ./pictures

test "the pictures are listed" {
  list = pictures.parse("name,width,height,time,faces\nvows,3,2,2026-06-20 14:03,")
  var app = App { pictures: list }, session = ui.Session.new((80, 24))
  frame = session.render((edit provider) => with ui.View = edit provider { show(edit app) })
  expect frame.text().contains("1 14:03 vows")
}
