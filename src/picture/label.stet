// Lines of text that shrink to fit, since the ride file's names can be of any length.
import markup
import ./animation { number }

// The classes and their sizes are those of artwork.html.
pub table Style | class: Str       | font_px: F64 {
  title         | "title"          | 28.0
  heading       | "heading"        | 14.0
  plain         | ""               | 13.0
  note          | "note"           | 12.0
  warning       | "note warning"   | 12.0
  near_miss     | "note near-miss" | 12.0
  clash         | "note clash"     | 12.0
}

// Where a line begins, and how wide it may be.
pub data Room { x: F64 = 0.0, y: F64 = 0.0, width: F64 }

pub fn Room.write(self, text: Str, style: Style) -> Html {
  @fit("<text class='{style.class}'>{text}</text>", style.width_of(text))
}

pub fn Room.fit(self, content: Html, width: F64) -> Html {
  size = number(min(@width / width, 1.0), 6)
  "<g transform='translate({@x},{@y})scale({size})'>{content}</g>\n"
}

// The viewer chooses the font, so this is a generous guess from the widest that the artwork names.
pub fn Style.width_of(self, text: Str) -> F64 { @font_px * text.char_list().sum(c => ems(c)) }

fn ems(c: Char) -> F64 {
  match c {
    ' ' | '.' | ',' | ':' | '\'' | 'i' | 'j' | 'l' => 0.35
    'f' | 'r' | 't' => 0.5
    'm' | 'w' => 1.0
    'M' | 'W' => 1.1
    'a'..='z' | '0'..='9' => 0.65
    'A'..='Z' => 0.85
    else => 1.1
  }
}

// The largest of 1, 2, 5, 10, 20, 50 and so on that's within the limit.
pub fn round_number(limit: Int) -> Int {
  require limit >= 1

  var power = 1
  while power <= limit / 10 { power *= 10 }
  if 5 * power <= limit { 5 * power } else if 2 * power <= limit { 2 * power } else { power }
}

expect [1, 2, 4, 5, 9, 10, 199, 200, 5000].map(round_number) == [1, 2, 2, 5, 5, 10, 100, 200, 5000]
