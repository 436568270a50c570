// Gathers pages into one HTML file, which needs no other and prints in one go.
import markup

// Each page has its own rule to fit the paper's height. Nothing may be added around one in print,
// or it would spill onto a blank piece of paper.
const style: Html = `
  <style>
  body { margin: 0 }
  svg { display: block; margin: auto }
  @media screen { body { background: #ddd } svg { margin: 5mm auto } }
  @media print {
    svg { max-width: 100%; height: auto; break-inside: avoid }
    svg + svg { break-before: page }
  }
  </style>
  `

pub fn bind(title: Str, pages: [Html]) -> Text {
  document: Html = """
    <!doctype html>
    <html lang="en">
    <head>
    <meta charset="utf-8">
    <title>{title}</title>
    {style}
    </head>
    <body>
    {Html.join(pages)}</body>
    </html>

    """
  document.into_text()
}
