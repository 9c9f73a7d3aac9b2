const low = Ink { color: :red, layer: 2 }
const high = Ink { color: :blue, layer: 3 }

fn drawn(draw: fn(edit Sketch)) -> Text {
  var sketch = Sketch.new(3, 1, :usual), frame = Frame.new((3, 1))
  draw(edit sketch)
  sketch.paint(edit frame)
  frame.text().trim_end()
}

fn at(x: F64, y: F64) -> Spot { Spot { x, y } }

test "a line is drawn in braille, and cut off at the edges" {
  expect drawn((edit sketch) => sketch.line(at(-9.0, 0.0), at(20.0, 0.0), low)) == "⠉⠉⠉"
  expect drawn((edit sketch) => sketch.line(at(0.0, -9.0), at(0.0, 9.0), low)) == "⡇"
}

test "the higher layer takes a cell, whichever is drawn first" {
  text = drawn((edit sketch) => {
    sketch.dot(at(0.0, 3.0), high)
    sketch.line(at(0.0, 0.0), at(5.0, 0.0), low)
    sketch.dot(at(5.0, 3.0), high)
  })

  expect text == "⡀⠉⢀"
}

test "a label covers the dots" {
  text = drawn((edit sketch) => {
    sketch.label(sketch.center(), "x", Style {})
    sketch.line(at(0.0, 0.0), at(5.0, 0.0), high)
  })

  expect text == "⠉x⠉"
}

test "text on the right ends at the edge, or short of it by a margin" {
  expect drawn((edit sketch) => sketch.write_right(0, "1°", Style {})) == " 1°"
  expect drawn((edit sketch) => sketch.write_right(0, "▲", Style {}, margin: 1)) == " ▲"
}

test "erasing takes the dots, and leaves a label" {
  text = drawn((edit sketch) => {
    sketch.line(at(0.0, 0.0), at(5.0, 0.0), low)
    sketch.label(sketch.center(), "x", Style {})
    sketch.erase_dots(Extent { column: -1, row: 0, width: 3 })
  })

  expect text == " x⠉"
}

test "text takes the first place where it's whole and clear, and words keep a blank between them" {
  (first, second, expected) = each(
    ("✿", "ab", "✿ab"),
    ("a", "◇", "a◇"),
    ("a", "1", "a 1"),
    ("a", "bc", "a"),
    ("✿", "abc", "✿"),
  )

  places = [-1, 0, 1, 2].map(column => Extent { column, row: 0, width: second.char_count() })
  text = drawn((edit sketch) => {
    sketch.write(0, 0, first, Style {})
    sketch.write_where_free(places, second, Style {})
  })

  expect text == expected
}

test "headings are clockwise from up" {
  right = at(0.0, 0.0).toward(90.0, 5.0)
  expect nearest(right.x) == 5 and nearest(right.y) == 0
  expect nearest(right.heading_to(at(5.0, -3.0))) == 0
}
