// Patterns to try, and a key to the notation.
import ./link
import ./session

table Example | title: Str              | pattern: Str {
  four_floor  | "Four to the floor"     | "bd*4, ~ cp ~ <cp [cp cp]>, [~ oh]*4"
  cross       | "3 against 4 against 5" | "lt*3, rim*4, hh*5"
  spread      | "Spread out"            | "bd(3,8), <rim cp>(5,16,3), hh(7,12)"
  dolls       | "Nesting dolls"         | "bd <hh <sn <cp [lt mt ht]>>>"
  melody      | "Melody"                | "<a2 f2 c3 g2>(3,8), <a4 c5 e5>*4 <b4 [d5 g4]>, bd*2"
  held        | "Held notes"            | "<c3@2 <e3 g3>>, [e4 g4 b4]/2, bd@3 sn, hh!3 oh"
  long        | "Longer than the party" | "<c3 g2>*3, <bd sn cp>*4, <hh hh oh ~ rim>*8, <e4 g4 a4 b4 d5 ~ c5> <lt ~ mt ~ ht cb ~ lt ~ ~ mt> <c5 ~ g4 e5 ~ d5 a4 ~ ~ g5 e4 ~ b4>"
}

table Sign | title: Str         | pattern: Str       | meaning: Str {
  space    | "Spaces"           | "bd hh sn"         | "Steps share the cycle evenly."
  rest     | "Tilde"            | "bd ~ sn ~"        | "A rest takes up a step, and plays nothing."
  square   | "Square brackets"  | "bd [hh hh sn]"    | "What’s inside shares one step."
  angle    | "Angle brackets"   | "bd <sn <cp rim>>" | "One choice each time. An inner one moves on only when it’s chosen."
  star     | "Star"             | "bd hh*3"          | "A step plays that many times in its own space."
  list     | "Star with a list" | "hh*<2!3 4>"       | "The star takes the next number each time. A ! copies a number."
  spread   | "Two numbers"      | "bd(3,8)"          | "3 hits spread over 8 slots. A third number starts that many slots in."
  weight   | "At sign"          | "bd@3 sn"          | "A step takes that many shares, where a plain one takes one."
  extend   | "Underscore"       | "bd _ _ sn"        | "Each adds a share to the step before it."
  copies   | "Exclamation mark" | "bd!3 sn"          | "A step is written out that many times. With no number, it adds one copy."
  slash    | "Slash"            | "[c e g]/2"        | "A step is cut into parts, and plays the next each time. A sound that crosses a cut is held."
  lasting  | "Weighted choice"  | "<c@2 e>"          | "In angle brackets, a weight slows a choice over that many turns."
  comma    | "Comma"            | "bd*2, hh*3"       | "Layers play at once. A ◆ marks where their hits start together."
}

pub view Examples() {
  <div class="examples" role="group" aria-label="Examples">
    <span>"Try"</span>
    for example in Example.all {
      <button
        class="ghost small"
        aria-current={session.text == example.pattern}
        on.click={link.open_pattern(example.pattern)}
      >
        {example.title}
      </button>
    }
  </div>
}

pub view Guide() {
  <section class="guide" aria-labelledby="notation">
    <h2 id="notation">"The notation"</h2>
    <dl>
      for sign in Sign.all {
        <div>
          <dt>{sign.title}</dt>
          <dd>
            <button class="plain" aria-label="Try {sign.pattern}" on.click={try_out(sign.pattern)}>
              {sign.pattern}
            </button>
            {sign.meaning}
          </dd>
        </div>
      }
    </dl>
  </section>
}

fn try_out(pattern: Str) {
  link.open_pattern(pattern)
  Window.scroll_into_view("pattern")
}
