fn listed(list: [u8]) -> Text {
  pupils = read(list, :medium) catch e { return "{e}" }
  pupils.map(pupil => "{pupil.name}={pupil.grade.name}").join("|")
}

test listed {
  "Ada\nBen: easy\nCleo\thard"        => "Ada=medium|Ben=easy|Cleo=hard"
  "Okafor, Ada: Hard\nSam\tEASY\n"    => "Okafor, Ada=hard|Sam=easy"
  "Sam:\nSam\t\nSam: \t \nhard"       => "Sam=medium|Sam=medium|Sam=medium|hard=medium"
  "\u{feff}Ada\r\n\r\n \t\r\nBen\r\n" => "Ada=medium|Ben=medium"
  "  Mary  Ann  :\t hard \t"          => "Mary  Ann=hard"
  "\tAda\n \t Ben\t\teasy"            => "Ada=medium|Ben=easy"
  "\u{a0}<b>Zoë & \"Tim\"</b>"        => "\u{a0}<b>Zoë & \"Tim\"</b>=medium"
  "Ada: easy\n\nBen: tricky\n: hard"  => "line 3 of the list: the grade isn't easy, medium or hard"
  ""                                  => "the list has no pupils"
  "\u{feff}\n  \n"                    => "the list has no pupils"
}

test "a bad line is named, counting blank ones" {
  (line, fault) = each(
    (": hard", Fault.no_name),
    (" :", Fault.no_name),
    ("\tHard", Fault.no_name),
    ("Ben: easy: hard", Fault.unknown_grade),
    ("Ben\tOkafor", Fault.unknown_grade),
    ("Ben\t: hard", Fault.unknown_grade),
    ("B\u{0}en", Fault.control),
    ("Ben\rCleo", Fault.control),
    ("Ben\u{1f}", Fault.control),
    ("\u{c}", Fault.control),
    ("Ben\u{7f}", Fault.control),
    ("Ben\u{9f}: easy", Fault.control),
  )
  expect read("Ada\r\n\r\n{line}\r\n:", :easy) fails BadList.bad_line(3, fault)
}

test "a line that isn't UTF-8 is bad, though an earlier one comes first" {
  expect read(concat(["Ada\nZo", [0xeb], "\n:"]), :easy) fails BadList.bad_line(2, :not_utf8)
  expect read(concat([":\nZo", [0xeb]]), :easy) fails BadList.bad_line(1, :no_name)
}

test "a name has up to 40 code points, whatever their size" {
  name = each("W", "é", "\u{301}", "😀").repeat(40)
  expect read(" {name} : hard", :easy) == [Pupil { name, grade: :hard }]
  expect read("{name}W", :easy) fails BadList.bad_line(1, :long_name)
}

test "a list has up to 200 pupils" {
  full = "Ada\n\n".repeat(200)
  expect read(full, :easy).size == 200
  expect read("{full}Ben", :easy) fails BadList.too_many
  expect read("{full}Ben\n:", :easy) fails BadList.bad_line(402, :no_name)
}

test "any bytes are refused, or give pupils who can be listed again" (
  list: List<u8>,
  usual: Grade,
) {
  pupils = read(list, usual) catch _ { return }
  again = pupils.map(pupil => "{pupil.name}: {pupil.grade.name}").join("\n")
  expect read("\n{again}", :easy) == pupils
}
