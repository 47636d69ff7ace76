import server/scenarios { read_file, write_file }
import ./keys { down }
import ./samples { album_with }
import ./scenes {
  launch, names_in_folder, press, printed, printed_album, quit, screen, tamper, with_wedding,
}

test "the highest name is found, in any order" (numbers: List<FileNumber>) {
  names = numbers.map(number => name(number))
  expect highest(names) == numbers.max().map(number => name(number))
}

test "numbers are compared as numbers, however long they are" {
  huge = "album-unsaved-{"9".repeat(30)}.json"
  expect highest([name(10), name(9)]) == "album-unsaved-10.json"
  expect highest([name(10), huge]) == huge
}

test "a name that the program wouldn't give doesn't count" {
  number = each("", "0", "07", "-7", "+7", "7 copy", "x")
  others = ["album-unsaved-{number}.json", "album-unsaved-7.json.bak", "old-album-unsaved-7.json"]
  expect highest(others) is none and highest(others + [name(2)]) == name(2)
}

test "unsaved work takes the lowest free number, and the notice gives the highest" with scenarios {
  with_wedding(() => {
    write_file("album/album-unsaved-1.json", "one")
    write_file("album/album-unsaved-3.json", "three")
    program = launch()
    press(program, "", "Unsaved work was kept in album-unsaved-3.json.")
    press(program, "r", "Unused: 16")
    _ = tamper()
    program.type_text("r")
    expect quit(program) == 1

    kept = read_file("album/album-unsaved-2.json") else ""
    expect kept.contains("dress.jpg") and kept.contains("rings.jpg")
    expect printed_album(program) == kept
    expect (printed(program) + program.stderr()).contains("album-unsaved-2.json")
    expect read_file("album/album-unsaved-1.json") == "one"
    expect read_file("album/album-unsaved-3.json") == "three"
  })
}

test "a folder with only unsaved work opens as a new album, and is left as it was" with scenarios {
  contents = each("", "shopping list", album_with("cake.jpg"))
  with_wedding(() => {
    write_file("album/album-unsaved-1.json", contents)
    program = launch()
    press(program, "", "Unsaved work was kept in album-unsaved-1.json.")
    expect screen(program).contains("Unused: 17")

    press(program, down, "2026-06-20 10:11")
    expect not screen(program).contains("Unsaved")
    expect quit(program) == 0 and names_in_folder() == ["album-unsaved-1.json"]
    expect read_file("album/album-unsaved-1.json") == contents
  })
}
