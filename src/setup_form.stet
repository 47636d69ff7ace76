// The page setup as it's typed, before it's checked.
import ./layout { Millimeters, Units, max_units, millimeters }
import ./setup { Dpi, PageSide, Setup, max_dpi, max_page_side }

pub data Form {
  page_width: Text,
  page_height: Text,
  margin: Text,
  gap: Text,
  fold: Text,
  dpi: Text,
}

pub data Invalid { message: Text }

pub fn Form.new(setup: Setup) -> Form {
  Form {
    page_width: millimeters(setup.page_width),
    page_height: millimeters(setup.page_height),
    margin: millimeters(setup.margin),
    gap: millimeters(setup.gap),
    fold: millimeters(setup.fold),
    dpi: "{setup.dpi}",
  }
}

pub fn Form.parse(self) -> Setup {
  page_width = parse_length("page width", @page_width, 1, max_page_side)
  page_height = parse_length("page height", @page_height, 1, max_page_side)
  margin = parse_length("margin", @margin, 0, min(page_width - 1, (page_height - 1) / 2))
  gap = parse_length("gap", @gap, 0, max_page_side)
  fold = parse_length("fold", @fold, 0, page_width - 1)
  dpi = parse_dpi(@dpi)
    else fail Invalid { message: "The resolution must be a whole number from 1 to {max_dpi}." }

  Setup { page_width, page_height, margin, gap, fold, dpi }
}

fn parse_dpi(typed: Str) -> Dpi? { Dpi.of(try typed.trim().to_int()) }

fn parse_length(name: Str, typed: Str, low: Units, high: Units) -> Units {
  if Millimeters.read(typed.trim()) is some(length) and low <= length.units <= high {
    return length.units
  }

  range = "{millimeters(low)} to {millimeters(high)} mm"
  fail Invalid { message: "The {name} must be from {range}, with one decimal at most." }
}
