test "the highest name is found, in any order" (numbers: List<FileNumber>) {
  names = numbers.map(number => name(number))
  expect highest(names) == numbers.max().map(number => name(number))
}

test "numbers are compared as numbers, however long they are" {
  huge = "album-unsaved-{"9".repeat(30)}.json"
  expect highest([name(10), name(9)]) == "album-unsaved-10.json"
  expect highest([name(10), huge]) == huge
}

test "a name that the program wouldn't give doesn't count" {
  number = each("", "0", "07", "-7", "+7", "7 copy", "x")
  others = ["album-unsaved-{number}.json", "album-unsaved-7.json.bak", "old-album-unsaved-7.json"]
  expect highest(others) is none and highest(others + [name(2)]) == name(2)
}
