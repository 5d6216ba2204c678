// Draws a time in digits that can be read across the table.

const dots_high = 5

table shape(char: Char) -> [Str; 5] {
  '0'  => ["###", "# #", "# #", "# #", "###"]
  '1'  => [" # ", "## ", " # ", " # ", "###"]
  '2'  => ["###", "  #", "###", "#  ", "###"]
  '3'  => ["###", "  #", "###", "  #", "###"]
  '4'  => ["# #", "# #", "###", "  #", "  #"]
  '5'  => ["###", "#  ", "###", "  #", "###"]
  '6'  => ["###", "#  ", "###", "# #", "###"]
  '7'  => ["###", "  #", "  #", "  #", "  #"]
  '8'  => ["###", "# #", "###", "# #", "###"]
  '9'  => ["###", "# #", "###", "  #", "###"]
  ':'  => [" ", "#", " ", "#", " "]
  '+'  => ["   ", " # ", "###", " # ", "   "]
  else => panic("{char} isn't part of a time")
}

// Returns the rows of the largest digits that fit whole, or no rows if none do.
pub fn enlarge(time: Str, columns: Int, rows: Int) -> List<Text> {
  lines = List.filled_by(dots_high, row => time.char_list().map(char => shape(char)[row]).join(" "))

  // A cell is about twice as tall as it's wide, so a square dot takes twice as many columns.
  scale = min(columns / (2 * lines[0].size), rows / dots_high)
  if scale < 1 { return [] }
  lines.flat_map(line => {
    List.filled(scale, line.replace(" ", "  ".repeat(scale)).replace("#", "██".repeat(scale)))
  })
}
