// Reads a teacher's list of pupils.
import unicode
import ./puzzle { Grade }

const max_pupils = 200
const max_name_chars = 40

pub data Pupil { name: Text, grade: Grade }

table Fault     | message: LogLine {
  not_utf8      | "it isn't UTF-8 text"
  no_name       | "the name is missing"
  long_name     | "the name has more than 40 characters"
  control       | "the name has a control character in it"
  unknown_grade | "the grade isn't easy, medium or hard"
}

pub type BadList = bad_line(number: Int, fault: Fault) | no_pupils | too_many

pub BadList is Shown {
  fn text(self) -> LogLine {
    match self {
      :bad_line(number, fault) => "line {number} of the list: {fault.message}"
      :no_pupils => "the list has no pupils"
      :too_many => "the list has more than {max_pupils} pupils"
    }
  }
}

const separators = ascii_set(":\t")

// `usual` is the grade of a pupil whose line gives none.
pub fn read(list: [u8], usual: Grade) -> List<Pupil> {
  claim if succeeds { 1 <= result.size <= 200 }

  var pupils = List<Pupil>(), number = 0
  for bytes in lines_of(list) {
    number += 1
    line = bytes.utf8() else fail BadList.bad_line(number, :not_utf8)
    if trimmed(line).is_empty() { continue }
    pupil = read_pupil(line, usual) catch fault { fail BadList.bad_line(number, fault) }
    pupils.push(pupil)
  }

  if pupils.is_empty() { fail BadList.no_pupils }
  if pupils.size > max_pupils { fail BadList.too_many }
  pupils
}

// These are still bytes, so that a line that isn't UTF-8 can be named.
fn lines_of(list: [u8]) -> List<[u8]> {
  list.split('\n').map(line => line.strip_suffix("\r") else line)
}

fn read_pupil(line: Str, usual: Grade) -> Pupil {
  // A spreadsheet writes a row with no name as a tab and a grade. Any other tab there is an indent.
  (before, after) = split(line)
  is_nameless = before.is_empty() and grade_named(after) is not none
  (name, grade) = if is_nameless { (before, after) } else { split(trimmed(line)) }

  if name.is_empty() { fail Fault.no_name }
  if name.char_count() > max_name_chars { fail Fault.long_name }
  if name.chars.any(c => c is '\u{0}'..='\u{1f}' | '\u{7f}'..='\u{9f}') { fail Fault.control }
  if grade.is_empty() { return Pupil { name, grade: usual } }
  Pupil { name, grade: grade_named(grade) else fail Fault.unknown_grade }
}

// Returns what's on each side of the first colon or tab.
fn split(line: Str) -> (Str, Str) {
  at = line.find_in(separators) else return (trimmed(line), "")
  (trimmed(line[..at]), trimmed(line[at + 1..]))
}

fn trimmed(text: Str) -> Str { unicode.trim_where(text, c => is_blank(c)) }

// A zero-width space and a byte order mark can't be seen, though Unicode doesn't call them spaces.
fn is_blank(c: Char) -> Bool {
  c is '\t' | '\u{200b}' | '\u{feff}' or unicode.category(c) == :space_separator
}

fn grade_named(word: Str) -> Grade? { Grade.from_name(word.lower_ascii()) }
