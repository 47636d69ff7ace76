// What a terminal sends for the keys that the tests press.
pub const up = "\x1b[A"
pub const down = "\x1b[B"
pub const right = "\x1b[C"
pub const left = "\x1b[D"
pub const page_up = "\x1b[5~"
pub const page_down = "\x1b[6~"
pub const escape = "\x1b"
pub const ctrl_c = "\x03"
pub const clear = "\x15"  // Ctrl-U empties a field.

// A test of any sequence of keys narrows this type to those that its rule is about.
pub table Command | keys: Str {
  dock_left       | "l"
  dock_right      | "r"
  dock_above      | "a"
  dock_below      | "b"
  accept          | "\r"
  cancel          | escape
  choose_next     | down
  select_next     | right
  select_previous | left
  widen           | "g"
  other_page      | "\t"
  remove          | "x"
  change          | "c"
  move            | "m"
  split_or_join   | "t"
  offer_swaps     | "s"
  turn_back       | "["
  turn_forward    | "]"
  add_spread      | "n"
  delete_spread   | "D"
  undo            | "u"
  redo            | "U"
  set_dpi         | "p\t\t\t\t\t{clear}900\r"
  set_fold        | "p\t\t\t\t{clear}5\r"
  export          | "e"
}

// The commands that dock, select or regroup pictures on the current spread.
pub type PageCommand = Command
  where it is :dock_left | :dock_right | :dock_above | :dock_below | :select_next | :select_previous
    | :widen | :other_page | :remove | :change | :move | :split_or_join
