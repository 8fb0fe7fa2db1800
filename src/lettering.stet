// Estimates how much room text takes. The viewer chooses the font, so this is a little generous for
// Arial and the fonts that stand in for it.
import unicode
import unicode/wrapping

pub data Font { size: Int, is_bold: Bool = false }

const emoji_width = 125
const emoji_selector = '\u{fe0f}'  // This has the character before it drawn as an emoji.

// Returns the character's width in hundredths of the font's size.
fn char_width(c: Char) -> Int {
  match c {
    ' ' | 'i' | 'j' | 'l' | 'f' | 't' | 'I' | '.' | ',' | ':' | ';' | '!' | '\'' => 29
    'r' | '(' | ')' | '-' => 35
    'm' | 'w' | 'M' | '%' => 89
    'W' | '@' | '—' | '…' | 'Æ' | 'æ' | 'Œ' | 'œ' => 102
    'a'..='z' | '0'..='9' | '€' => 57
    '©' | '®' | '¼'..='¾' | 'ŵ' | 'Μ' | 'Ψ' | 'Ή' | 'Ύ' | 'ψ' | 'ω' | 'ώ' => 89
    'М' | 'Ђ' | 'Ћ' | 'ф' | 'ш' | 'щ' | 'ы' | 'ю' | 'љ' | 'њ' => 89
    'Ж' | 'Ш' | 'Щ' | 'Ы' | 'Ю' | 'Љ' | 'Њ' | 'Ŵ' | 'Ơ' | 'Ư' | '―' => 106
    'Ớ' | 'Ờ' | 'Ở' | 'Ỡ' | 'Ợ' | 'Ứ' | 'Ừ' | 'Ử' | 'Ữ' | 'Ự' => 106
    _ if unicode.char_width(c) == 0 => 0
    _ if unicode.char_width(c) == 2 => emoji_width
    // A terminal gives these symbols one column, but a viewer may draw any of them as a picture.
    '\u{2030}'..='\u{2bff}' | '\u{1f300}'..='\u{1faff}' => emoji_width
    _ if unicode.is_upper(c) => 78
    else => 68
  }
}

pub fn Font.width(self, text: Str) -> Int {
  weight = if @is_bold { 110 } else { 100 }
  chars = text.char_list()
  var total = 0
  for at, c in chars {
    total += if chars.get(at + 1) == emoji_selector { emoji_width } else { char_width(c) }
  }

  (total * @size * weight).ceil_div(100 * 100)
}

// A word that's wider than `max_width` has a line to itself.
pub fn Font.wrap(self, text: Str, max_width: Int) -> List<Text> {
  wrapping.at_spaces(text, F64(max_width), word => F64(@width(word)))
}

pub fn Font.widest(self, lines: [Text]) -> Int { lines.map(line => @width(line)).max() else 0 }

pub fn Font.line_height(self) -> Int { @size + 3 }

test "text is measured and wrapped by its letters" {
  font = Font { size: 10 }
  expect font.width("ill") < font.width("nan") < font.width("MOM") < font.width("拉麺屋")
  expect font.width("e\u{301}") == font.width("e")
  expect font.wrap("Soft egg extraordinaire", 50) == ["Soft egg", "extraordinaire"]
}

test "five chilies get the 81 pixels that Chromium draws them in" {
  expect Font { size: 13 }.width("🌶️".repeat(5)) >= 81
}
