// The play-by-play, in words.
import unicode
import ./codes { Shot, Turnover }
import ./fouls { Foul }
import ./game { Game, Period }
import ./plays { FreeThrow, Play, Possession, Rebound }
import ./teams { Both, Jersey, Roster }

pub fn report(game: Game) -> Text {
  rosters = game.rosters()
  var text = "{rosters.home.name} (home) against {rosters.visitors.name}\n"
  var score = Both { home: 0, visitors: 0 }
  for index, period in game.periods {
    text.add("\nPeriod {index + 1}\n")
    text.add(period_table(period, rosters, edit score))
  }

  text
}

fn period_table(period: Period, rosters: Both<Roster>, edit score: Both<Int>) -> Text {
  var rows: List<List<Text>> = [["Possession", "Clock", "Score", "Team", "Play"]]
  var clock = ""  // A mark is shown beside the play that follows it.
  var latest_possession: Possession? = none
  for entry in period.entries {
    match entry {
      :clock(time) => clock = time.text()
      :play(play) => {
        var new_possession = "", new_score = ""
        if play.possession is some(possession) and possession != latest_possession {
          new_possession = "{possession.number} {rosters.of(possession.side).name}"
          latest_possession = possession
        }

        if play.basket() is some(basket) {
          score.of(play.side) += basket.points
          new_score = "{score.home}-{score.visitors}"
        }

        team = rosters.of(play.side).name
        rows.push([new_possession, clock, new_score, team, describe(play, rosters)])
        clock = ""
      }
    }
  }

  unicode.format_table(rows, [])
}

fn describe(play: Play, rosters: Both<Roster>) -> Text {
  own = rosters.of(play.side)
  opposing = rosters.of(play.side.other())
  match play.event {
    :shot(shot) => describe_shot(shot, own, opposing)
    :free_throw(attempt) => describe_free_throw(attempt, own)
    :rebound(rebound) => describe_rebound(rebound, own)
    :turnover(turnover) => describe_turnover(turnover, own, opposing)
    :foul(foul) => describe_foul(foul, own, opposing)
    :jump_ball(some(by)) => "{own.player_label(by)} gets the jump ball"
    :jump_ball(none) => "Jump ball won"
    :substitution(change) =>
      "{own.player_label(change.entering)} comes in for {own.player_label(change.leaving)}"
    :new_lineup(lineup) =>
      "On court: {own.in_listed_order(lineup).map(jersey => own.player_label(jersey)).join(", ")}"
  }
}

fn describe_shot(shot: Shot, own: Roster, opposing: Roster) -> Text {
  shooter = own.player_label(shot.shooter)
  value = if shot.value == 3 { "three" } else { "two" }
  match shot.outcome {
    :made(assist) => "{shooter} makes a {value}{mention(", assisted by", own, assist)}"
    :missed(block) => "{shooter} misses a {value}{mention(", blocked by", opposing, block)}"
  }
}

fn describe_free_throw(attempt: FreeThrow, own: Roster) -> Text {
  verb = if attempt.is_made { "makes" } else { "misses" }
  which = match attempt.award {
    :one_and_one if attempt.number == 1 => "the first of a one-and-one"
    _ if attempt.kind == :technical =>
      "technical free throw {attempt.number} of {attempt.award.shots}"
    else => "free throw {attempt.number} of {attempt.award.shots}"
  }

  "{own.player_label(attempt.shooter)} {verb} {which}"
}

fn describe_rebound(rebound: Rebound, own: Roster) -> Text {
  kind = if rebound.is_offensive { "offensive" } else { "defensive" }
  by = rebound.by else return "Team rebound, {kind}"
  "{own.player_label(by)} gets the {kind} rebound"
}

fn describe_turnover(turnover: Turnover, own: Roster, opposing: Roster) -> Text {
  steal = mention(", stolen by", opposing, turnover.steal)
  by = turnover.by else return "Team turnover{steal}"
  "{own.player_label(by)} turns the ball over{steal}"
}

fn describe_foul(foul: Foul, own: Roster, opposing: Roster) -> Text {
  name = match foul.kind {
    :personal => "a foul"
    :offensive => "an offensive foul"
    :flagrant => "a flagrant foul"
    :technical => "a technical foul"
  }

  award = match foul.award {
    :nothing => ""
    :one_and_one => ", for a one-and-one"
    :one | :two | :three => ", for {foul.award.shots.with_noun("free throw", "free throws")}"
  }

  by = if foul.by is some(jersey) { own.player_label(jersey) } else { "The bench" }
  ball = if foul.kind == :flagrant { " and the ball" } else { "" }
  "{by} commits {name}{mention(" on", opposing, foul.on)}{award}{ball}"
}

// Writes a phrase that's left out if there's no such player.
fn mention(lead_in: Str, roster: Roster, player: Jersey?) -> Text {
  if player is some(jersey) { "{lead_in} {roster.player_label(jersey)}" } else { "" }
}
