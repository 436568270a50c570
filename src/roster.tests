fn listed(list: [u8]) -> Text {
  pupils = read(list, :medium) catch e { return "{e}" }
  pupils.map(pupil => "{pupil.name}={pupil.grade.name}").join("|")
}

test listed {
  "Ada\nBen: easy\nCleo\thard"        => "Ada=medium|Ben=easy|Cleo=hard"
  "Okafor, Ada: Hard\nSam\tEASY\n"    => "Okafor, Ada=hard|Sam=easy"
  "Sam:\nSam\t\nSam: \t \nhard"       => "Sam=medium|Sam=medium|Sam=medium|hard=medium"
  "\u{feff}Ada\r\n\r\n \t\r\nBen\r\n" => "Ada=medium|Ben=medium"
  "  Mary  Ann  :\t hard \t"          => "Mary  Ann=hard"
  "\tAda\n \t Ben\t\teasy"            => "Ada=medium|Ben=easy"
  "\u{a0}<b>Zoë & \"Tim\"</b>"        => "<b>Zoë & \"Tim\"</b>=medium"
  "Ada: easy\n\nBen: tricky\n: hard"  => "line 3 of the list: the grade isn't easy, medium or hard"
  ""                                  => "the list has no pupils"
  "\u{feff}\n  \n"                    => "the list has no pupils"
}

test "a bad line is named, counting blank ones" {
  (line, fault) = each(
    (": hard", Fault.no_name),
    (" :", Fault.no_name),
    ("\tHard", Fault.no_name),
    ("Ben: easy: hard", Fault.unknown_grade),
    ("Ben\tOkafor", Fault.unknown_grade),
    ("Ben\t: hard", Fault.unknown_grade),
    ("B\u{0}en", Fault.control),
    ("Ben\rCleo", Fault.control),
    ("Ben\u{1f}", Fault.control),
    ("\u{c}", Fault.control),
    ("Ben\u{7f}", Fault.control),
    ("Ben\u{9f}: easy", Fault.control),
  )
  expect read("Ada\r\n\r\n{line}\r\n:", :easy) fails BadList.bad_line(3, fault)
}

test "a line that isn't UTF-8 is bad, though an earlier one comes first" {
  expect read(concat(["Ada\nZo", [0xeb], "\n:"]), :easy) fails BadList.bad_line(2, :not_utf8)
  expect read(concat([":\nZo", [0xeb]]), :easy) fails BadList.bad_line(1, :no_name)
}

test "a name has up to 40 code points, whatever their size" {
  name = each("W", "é", "\u{301}", "😀").repeat(40)
  expect read(" {name} : hard", :easy) == [Pupil { name, grade: :hard }]
  expect read("{name}W", :easy) fails BadList.bad_line(1, :long_name)
}

test "a list has up to 200 pupils" {
  full = "Ada\n\n".repeat(200)
  expect read(full, :easy).size == 200
  expect read("{full}Ben", :easy) fails BadList.too_many
  expect read("{full}Ben\n:", :easy) fails BadList.bad_line(402, :no_name)
}

test "any bytes are refused, or give pupils who can be listed again" (
  list: List<u8>,
  usual: Grade,
) {
  pupils = read(list, usual) catch _ { return }
  again = pupils.map(pupil => "{pupil.name}: {pupil.grade.name}").join("\n")
  expect read("\n{again}", :easy) == pupils
}

// These are Unicode's space separators, the zero-width space and the byte order mark.
const spaces: List<Char> = (
  " \u{a0}\u{1680}\u{2000}\u{2001}\u{2002}\u{2003}\u{2004}\u{2005}\u{2006}\u{2007}\u{2008}\u{2009}"
    + "\u{200a}\u{202f}\u{205f}\u{3000}\u{200b}\u{feff}"
).char_list()

type Piece = name | grade | colon | tab | line_end | space(u8)

test "any kind of space counts as a plain one does, wherever it is" (pieces: List<Piece>) {
  list = pieces
    .map(piece => match piece {
      :name => "Ada"
      :grade => "hard"
      :colon => ":"
      :tab => "\t"
      :line_end => "\r\n"
      :space(kind) => "{spaces[Int(kind) % spaces.size]}"
    })
    .join("")
  expect with_plain_spaces(listed(list)) == listed(with_plain_spaces(list))
}

fn with_plain_spaces(text: Str) -> Text {
  text.chars.map(c => if spaces.has(c) { " " } else { "{c}" }).join("")
}

test "every kind of space is ignored around a name or a grade, and stays inside a name" {
  s = each(spaces)
  name = "A{s}{"d".repeat(38)}"
  expect listed("{s}\n{s}{name}{s}:{s}easy{s}\r\n{s}\t{s}\n{s}\tBen:{s}")
    == "{name}=easy|Ben=medium"
  expect read("{s}\t{s}hard{s}", :easy) fails BadList.bad_line(1, :no_name)
}

test "no other character is ignored" {
  for code in u32(0x20)..0x1_0000 {
    c = Char.of(code) else continue
    expect (listed("{c}") == "the list has no pupils") == spaces.has(c)
  }
}
