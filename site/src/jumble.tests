// Random text is seldom anything like a pattern, so tests build theirs from signs that they choose.

// Runs together one of the signs for each generated pick.
pub fn jumble(signs: [Str], picks: [u8]) -> Text {
  picks.map(pick => signs[Int(pick) % signs.size]).join("")
}
