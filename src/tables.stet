// What the points part and the box score share: a team's heading, and the layout of its tables.
import unicode
import ./plays { Play }
import ./teams { Roster, Side }

pub fn heading(plays: [Play], side: Side, roster: Roster, score: Int) -> Text {
  possessions = count_possessions(plays, side).with_noun("possession", "possessions")
  "{roster.name}: {score.with_noun("point", "points")} in {possessions}"
}

fn count_possessions(plays: [Play], side: Side) -> Int {
  Set.of(plays.filter_map(play => play.possession)).count(possession => possession.side == side)
}

// The first column is of names, and the rest are of numbers.
pub fn table_text(rows: [List<Text>]) -> Text {
  alignments: List<unicode.Align> =
    List.filled_by(rows[0].size, column => if column == 0 { :left } else { :right })
  unicode.format_table(rows, alignments)
}

pub fn margin_text(margin: Int) -> Text {
  claim parsed_int(result) == margin

  if margin > 0 { "+{margin}" } else { "{margin}" }
}

pub spec fn number_in(row: [Text], column: Int) -> Int {
  if row.get(column) is some(cell) { parsed_int(cell) else 0 } else { 0 }
}

// The numbers between the heading and the last row add up to `total`, which the last row shows.
pub spec fn adds_up(rows: [List<Text>], column: Int, total: Int) -> Bool {
  rows.size >= 2
    and rows[1..rows.size - 1].sum(row => number_in(row, column)) == total
    and number_in(rows[rows.size - 1], column) == total
}
