const pen = Pen { size: 10 }

expect pen.wrap("the great flood came", 50) == ["the great", "flood came"]
expect pen.wrap("", 45) == []
expect text(1, 2, "<a> & b", pen).text().contains(">&lt;a&gt; &amp; b</text>")

test "wrapping keeps every word, and only a lone word overflows" {
  words = "At least twenty-five years after the Marigold came home, Queen Nesta was crowned."
  width = each(0..400)
  lines = pen.wrap(words, width)
  expect lines.join(" ") == words
  expect lines.all(it => pen.width(it) <= width or not it.contains(" "))
}

test "a page is an SVG file, the size of A4" {
  file = page("A title", [circle(1, 2, 3, ink)]).xml()
  expect file.starts_with(`<svg xmlns="http://www.w3.org/2000/svg"`) and file.ends_with("</svg>\n")
  expect file.contains(` width="210mm" height="297mm" viewBox="0 0 794 1123"`)
}

// This still runs where test/print.py has no Chromium to try it in.
expect page("A title", [])
  .xml()
  .contains(`<style>@media print { svg { max-height: 100vh } }</style>`)
