// Puts the page's times into the model's units, so that tests can compare them.
import ./fraction { Fraction }
import ./sketch { Note, ticks_in_a_cycle }
import ./unfold { Piece }

pub fn ticks(time: Fraction) -> Int { ticks_in_a_cycle / time.denominator * time.numerator }

pub fn as_note(piece: Piece) -> Note {
  Note {
    word: piece.name else "~",
    start: ticks(piece.span.start()),
    length: ticks(piece.span.length()),
    full_length: ticks(piece.span.full_length()),
    is_held: piece.is_held(),
  }
}
