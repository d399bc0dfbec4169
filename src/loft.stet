// A member's loft, as it's stored.
import unicode
import ./geography { Point, club_radius, clubhouse }

pub type Name = Text
  where 1 <= it.char_count() <= 40 and is_readable(it), "must be 1 to 40 printable characters"

fn is_readable(name: Str) -> Bool {
  not unicode.trim(name).is_empty() and not name.chars.any(c => c.is_unsafe_to_print() or c < ' ')
}

// A name that a member may choose. Name itself can't be made stricter, as saved rows have to fit
// it.
pub type NewName = Name where it.chars.any(c => is_visible(c)), "must have a visible character"

const blank_braille = '\u{2800}'

fn is_visible(c: Char) -> Bool {
  unicode.is_printable(c)
    and unicode.char_width(c) > 0
    and not (c.is_space() or unicode.is_default_ignorable(c) or c == blank_braille)
}

pub type LoftPosition = Point
  where it.is_within(club_radius, clubhouse), "must be within 20,000 meters of the clubhouse"

pub data Loft { name: Name, position: LoftPosition }

expect Name.of("'t Blauw Geschelpte") is not none
expect Name.of(each("", " ", "a\nb", "a".repeat(41))) is none
