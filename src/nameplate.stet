// Writes a pupil's name, which may have any characters, in a space of a fixed size.
import markup
import unicode
import ./svg { Pen, ink }

// The length of a sheet's Name line.
const room = 256

const largest = 15
const smallest = 9

// The browser chooses a font for what Times lacks, so a name's width is only a guess. That's why a
// page keeps 460 units clear for one. The clip lets nothing reach further, nor accents pile higher.
pub fn draw(x: Int, y: Int, name: Str) -> Html {
  fitting = room * 1000 / max(name.char_list().sum(c => width_of(c)), 1)
  (left, right, top, bottom) = (x - 4, x + 460, y - 17, y + 6)

  // A name that would be too small to read is made narrower instead.
  length: Int? = if fitting < smallest { room } else { none }
  """
    <text class="name" x="{x}" y="{y}" font-size="{fitting.clamp(smallest, largest)}" fill="{ink}" textLength="{length}" lengthAdjust="spacingAndGlyphs" style="clip-path: polygon({left}px {top}px, {right}px {top}px, {right}px {bottom}px, {left}px {bottom}px) view-box" unicode-bidi="plaintext" xml:space="preserve">{name}</text>

    """
}

// In thousandths of the type's size.
fn width_of(c: Char) -> Int {
  unaccented = unicode.nfd("{c}").char_list()[0]
  match unaccented {
    'A'..='Z' | 'a'..='z' | '0'..='9' | ' ' | '.' | ',' | '-' | '\'' | '’' =>
      Pen { size: 1000 }.width("{unaccented}")

    // These are far wider than others of their kind: two digraphs, the Arabic Basmala, and then
    // long dashes, Myanmar's AU, a Javanese ornament and cuneiform.
    'ǆ' | 'ǳ' => 1050
    '\u{fdfd}' => 10_000
    '\u{2e3a}' | '\u{2e3b}' | '\u{102a}' | '\u{a9c5}' | '\u{12000}'..='\u{1254f}' => 4000
    else => match unicode.category(c) {
      :nonspacing_mark | :format => 300
      :lowercase_letter if is_in_narrow_script(c) => 600
      :other_letter | :spacing_mark if is_in_narrow_script(c) => 700
      :uppercase_letter | :lowercase_letter | :other_letter => 1050
      else => 1300
    }
  }
}

// These run from Latin to Oriya, with Greek, Cyrillic, Hebrew and Arabic, and then Thai and Lao.
fn is_in_narrow_script(c: Char) -> Bool { c < '\u{b80}' or c is '\u{e00}'..='\u{eff}' }
