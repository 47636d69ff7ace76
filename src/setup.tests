test "a page's area keeps the margin from its outer edges and from the fold" {
  expect Setup {}.page_area(:left) == Rect { x: 150, y: 150, width: 2600, height: 2700 }
  expect Setup {}.page_area(:right) == Rect { x: 3250, y: 150, width: 2600, height: 2700 }
}

test "the margins and the fold can leave a page no area" {
  page = each(Page.all)
  expect Setup { page_width: 401 }.page_area(page)?.width == 1
  expect Setup { page_width: each(400, 151) }.page_area(page) is none
}
