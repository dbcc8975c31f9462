// The game written out in full as a game file, with one possession on each line.
import ./game { Game, Period }
import ./marks { clock_text }
import ./plays { Possession }
import ./teams { Both, Roster, Side }

pub fn report(game: Game) -> Text {
  rosters = game.rosters()
  var blocks = Side.all.map(side => roster_text(side, rosters.of(side)))
  for index, period in game.periods { blocks.push("q{index + 1}\n{period_text(period, rosters)}") }
  blocks.join("\n")
}

fn roster_text(side: Side, roster: Roster) -> Text {
  var text = "{side.name} {roster.name}\n"
  for jersey, name in roster.players {
    text.add(if name.is_empty() { "{jersey}\n" } else { "{jersey} {name}\n" })
  }

  text
}

data Line { codes: List<Text>, possession: Possession? }

fn period_text(period: Period, rosters: Both<Roster>) -> Text {
  var text = ""
  for line in lines_of(period) {
    text.add(line.codes.join(" "))
    if line.possession is some(possession) {
      text.add("  # possession {possession.number}, {rosters.of(possession.side).name}")
    }

    text.add("\n")
  }

  text
}

// A code that's in no possession, such as a clock mark, goes on the line of the play after it.
fn lines_of(period: Period) -> List<Line> {
  var lines = List<Line>(), waiting = List<Text>()
  for entry in period.entries {
    match entry {
      :clock(time) => waiting.push("@{clock_text(time)}")
      :stint(_) => {}
      :play(play) => {
        waiting.push(play.explicit_code())
        if play.possession is none { continue }
        if not (lines.last() is some(line) and line.possession == play.possession) {
          lines.push(Line { codes: [], possession: play.possession })
        }

        lines[lines.size - 1].codes.append(replace(edit waiting, []))
      }
    }
  }

  if not waiting.is_empty() { lines.push(Line { codes: waiting, possession: none }) }
  lines
}
