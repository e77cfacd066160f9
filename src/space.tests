fn span(low: Int, high: Int) -> Span { Span { low, high } }

const post = Block { east: span(100, 300), north: span(-200, 0), up: span(0, 3000) }
const pocket = Block { east: span(200, 300), north: span(-160, -120), up: span(2000, 2150) }

test "a part is measured in from each side" {
  expect post.measure(pocket, :west) == span(100, 200)
  expect post.measure(pocket, :east) == span(0, 100)
  expect post.measure(pocket, :south) == span(40, 80)
  expect post.measure(pocket, :north) == span(120, 160)
  expect post.measure(pocket, :bottom) == span(2000, 2150)
  expect post.measure(pocket, :top) == span(850, 1000)
}

test "a part can be placed outside a side" {
  expect post.place(pocket, :top, span(-100, 0)) == Block { ..pocket, up: span(3000, 3100) }
}
