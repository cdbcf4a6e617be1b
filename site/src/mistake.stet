// What can be wrong with a pattern's text, and how to say so.
import ./node { Source }

pub data Mistake { problem: Problem, source: Source }

pub table NumberedSign | text: Str | noun: Str             | example: Str {
  star                 | "*"       | "A star"              | "hh*4"
  slash                | "/"       | "A slash"             | "[bd sn]/2"
  at                   | "@"       | "A weight"            | "bd@3"
  exclamation_mark     | "!"       | "An exclamation mark" | "bd!3"
}

pub type Problem =
  | blank
  | unclosed(opener: Text, closer: Text)
  | still_open(opener: Text, closer: Text, before: Text)
  | unopened(closer: Text)
  | missing_step
  | nothing_to_change(sign: Text)
  | bad_number(sign: NumberedSign)
  | bad_list(most: Int)
  | out_of_order(sign: Text)
  | bracket_for_copies
  | bracket_in_name
  | bad_spread
  | more_hits_than_slots(hits: Int, slots: Int)
  | quote
  | broken_word
  | unknown(sign: Text)
  | too_large(most: Int)
  | too_deep
  | too_long
  | too_busy(most: Int)
  | too_fine
  | too_many_shares
  | too_slow

pub fn Problem.message(self) -> Text {
  match self {
    :blank => "There’s no pattern yet."
    :unclosed(opener, closer) => "This {opener} is never closed. It needs a {closer}."
    :still_open(opener, closer, before) => "This {opener} needs a {closer} before the {before}."
    :unopened(closer) => "This {closer} doesn’t close anything that’s open."
    :missing_step => "A step is missing here. For silence, write ~."
    :nothing_to_change(sign) => "This {sign} needs a sound or a bracket before it."
    :bad_number(sign) => "{sign.noun} needs a whole number from 1 up, as in {sign.example}."
    :bad_list(most) => "A star’s list needs whole numbers from 1 to {most.with_commas()}, and nothing else but ! to copy one, as in hh*<4!3 8>."
    :out_of_order(sign) => "This {sign} is out of order. After a step come its stars, slashes and spreads, then one @, any _, one ! with a number, and any plain !."
    :bracket_for_copies => "Brackets can’t be the number of copies. If this ! is just one more copy, put a space after it."
    :bracket_in_name => "Brackets can’t be part of a name. Write each name in full, as in <bd:0 bd:3> or <c'maj c'min>. If the bracket is the next step, put a space before it."
    :bad_spread => "A spread needs whole numbers for its hits and its slots, as in bd(3,8)."
    :more_hits_than_slots(hits, slots) =>
      "{hits} hits don’t fit in {slots.with_noun("slot", "slots")}."
    :quote => "Paste only what’s between the quotes."
    :broken_word => "This has an invisible character in it. Type it again."
    :unknown(sign) => "{sign} isn’t part of this notation."
    :too_large(most) => "This number is too large to draw. The most is {most.with_commas()}."
    :too_deep => "This is nested too deeply to unfold."
    :too_long => "This is too long to unfold."
    :too_busy(most) => "This could put more than {most.with_commas()} steps in one cycle."
    :too_fine => "This makes steps that are shorter than a billionth of a cycle."
    :too_many_shares =>
      "This is too fine. Its divisions, counted in shares, multiply to over a billion."
    :too_slow => "This is too slow. Its slowings multiply to over a billion."
  }
}
