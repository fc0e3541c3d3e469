// The numbers that dealers give their tickets and invoices.
import unicode

// How an invoice's line names a ticket. One that's already saved may not fit `Number`, and still
// has to be invoiced or credited.
pub type SavedNumber = Text
  where 1 <= it.size <= 64 and it == it.trim(), "must have 1 to 64 bytes, and no spaces around them"

// The dealer's own number for a new ticket or invoice. What can't be seen would hide a duplicate.
pub type Number = SavedNumber
  where is_as_it_looks(it), "can't have invisible characters, special spaces or detached accents"

// Unicode classes these as letters, marks or symbols, but they needn't draw anything.
const blanks: List<Char> = [
  '\u{2800}',   // Braille pattern blank
  '\u{2d7f}',   // Tifinagh consonant joiner
  '\u{fffc}',   // object replacement character
  '\u{1107f}',  // Brahmi number joiner
  '\u{13441}',  // Egyptian hieroglyph full blank
  '\u{13442}',  // Egyptian hieroglyph half blank
  '\u{16fe4}',  // Khitan small script filler
  '\u{1d159}',  // musical symbol null notehead
]

fn is_visible(c: Char) -> Bool {
  unicode.is_printable(c) and not unicode.is_default_ignorable(c) and not blanks.has(c)
}

fn is_as_it_looks(number: Str) -> Bool {
  number.chars.all(c => is_visible(c)) and unicode.nfc(number) == number
}
