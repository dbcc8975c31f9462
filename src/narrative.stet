// The play-by-play, in words.
import unicode
import ./codes { Turnover }
import ./fouls { Foul }
import ./game { Game, plays_among, plays_in }
import ./marks { clock_text }
import ./plays { FreeThrow, Play, Possession, Rebound, Shot }
import ./points { score_of, worth }
import ./teams { Both, Jersey, Roster }

pub fn report(game: Game) -> Text {
  // Each period has its table, in order.
  claim before period_rows(shown, index, _) {
    identical(shown, game) and index == period_rows.calls.size
  }

  claim period_rows.calls.size == game.periods.size

  rosters = game.rosters()
  var text = "{rosters.home.name} (home) against {rosters.visitors.name}\n"
  var score = Both { home: 0, visitors: 0 }
  for index in 0..game.periods.size {
    text.add("\nPeriod {index + 1}\n")
    text.add(unicode.format_table(period_rows(game, index, edit score), []))
  }

  text
}

spec fn is_score_after(score: Both<Int>, plays: [Play]) -> Bool {
  score.home == score_of(plays, :home) and score.visitors == score_of(plays, :visitors)
}

// A play that scores has the whole game's score so far beside it, and any other has nothing.
spec fn shows_score(row: [Text], play: Play, so_far: [Play]) -> Bool {
  row.get(2) is some(cell)
    and if worth(play, play.side) == 0 {
      cell == ""
    } else {
      cell == "{score_of(so_far, :home)}-{score_of(so_far, :visitors)}"
    }
}

// Below the headings, there's one row for each play.
spec fn has_row_for_each(rows: [List<Text>], plays: [Play], earlier: [Play]) -> Bool {
  rows.size == plays.size + 1 and every index, play in plays {
    shows_score(rows[index + 1], play, earlier + plays[..index + 1])
  }
}

fn period_rows(game: Game, index: Size, edit score: Both<Int>) -> List<List<Text>> {
  require index < game.periods.size
  spec earlier = plays_in(game.periods[..index])
  proved require is_score_after(score, earlier)
  claim is_score_after(score, plays_in(game.periods[..index + 1]))
  claim has_row_for_each(result, plays_among(game.periods[index].entries), earlier)

  rosters = game.rosters()
  entries = game.periods[index].entries
  var rows: List<List<Text>> = [["Possession", "Clock", "Score", "Team", "Play"]]
  var clock = ""  // A mark is shown beside the play that follows it.
  var latest_possession: Possession? = none
  for at, entry in entries {
    spec done = plays_among(entries[..at])

    invariant is_score_after(score, earlier + done)
    invariant has_row_for_each(rows, done, earlier)

    match entry {
      :clock(time) => clock = clock_text(time)
      :stint(_) => {}
      :play(play) => {
        var new_possession = "", new_score = ""
        if play.possession is some(possession) and possession != latest_possession {
          new_possession = "{possession.number} {rosters.of(possession.side).name}"
          latest_possession = possession
        }

        if play.basket() is some(basket) {
          score.of(play.side) += basket.points
          new_score = "{score.home}-{score.visitors}"
        }

        team = rosters.of(play.side).name
        rows.push([new_possession, clock, new_score, team, describe(play, rosters)])
        clock = ""
      }
    }
  }

  rows
}

fn describe(play: Play, rosters: Both<Roster>) -> Text {
  own = rosters.of(play.side)
  opposing = rosters.of(play.side.other())
  match play.event {
    :shot(shot) => describe_shot(shot, own, opposing)
    :free_throw(attempt) => describe_free_throw(attempt, own)
    :rebound(rebound) => describe_rebound(rebound, own)
    :turnover(turnover) => describe_turnover(turnover, own, opposing)
    :foul(foul) => describe_foul(foul, own, opposing)
    :jump_ball(some(by)) => "{own.player_label(by)} gets the jump ball"
    :jump_ball(none) => "Jump ball won"
    :substitution(change) =>
      "{own.player_label(change.entering)} comes in for {own.player_label(change.leaving)}"
    :new_lineup(lineup) =>
      "On court: {own.in_listed_order(lineup).map(jersey => own.player_label(jersey)).join(", ")}"
  }
}

fn describe_shot(shot: Shot, own: Roster, opposing: Roster) -> Text {
  shooter = own.player_label(shot.shooter)
  value = if shot.value == 3 { "three" } else { "two" }
  match shot.outcome {
    :made(assist) => "{shooter} makes a {value}{mention(", assisted by", own, assist)}"
    :missed(block) => "{shooter} misses a {value}{mention(", blocked by", opposing, block)}"
  }
}

fn describe_free_throw(attempt: FreeThrow, own: Roster) -> Text {
  verb = if attempt.is_made { "makes" } else { "misses" }
  which = match attempt.award {
    :one_and_one if attempt.number == 1 => "the first of a one-and-one"
    _ if attempt.kind == :technical =>
      "technical free throw {attempt.number} of {attempt.award.shots}"
    else => "free throw {attempt.number} of {attempt.award.shots}"
  }

  "{own.player_label(attempt.shooter)} {verb} {which}"
}

fn describe_rebound(rebound: Rebound, own: Roster) -> Text {
  kind = if rebound.is_offensive { "offensive" } else { "defensive" }
  by = rebound.by else return "Team rebound, {kind}"
  "{own.player_label(by)} gets the {kind} rebound"
}

fn describe_turnover(turnover: Turnover, own: Roster, opposing: Roster) -> Text {
  steal = mention(", stolen by", opposing, turnover.steal)
  by = turnover.by else return "Team turnover{steal}"
  "{own.player_label(by)} turns the ball over{steal}"
}

fn describe_foul(foul: Foul, own: Roster, opposing: Roster) -> Text {
  name = match foul.kind {
    :personal => "a foul"
    :take_foul => "a take foul"
    :offensive => "an offensive foul"
    :flagrant => "a flagrant foul"
    :technical => "a technical foul"
  }

  award = match foul.award {
    :nothing => ""
    :one_and_one => ", for a one-and-one"
    :one | :two | :three => ", for {foul.award.shots.with_noun("free throw", "free throws")}"
  }

  by = if foul.by is some(jersey) { own.player_label(jersey) } else { "The bench" }
  ball = if foul.kind is :flagrant | :take_foul { " and the ball" } else { "" }
  "{by} commits {name}{mention(" on", opposing, foul.on)}{award}{ball}"
}

// Writes a phrase that's left out if there's no such player.
fn mention(lead_in: Str, roster: Roster, player: Jersey?) -> Text {
  if player is some(jersey) { "{lead_in} {roster.player_label(jersey)}" } else { "" }
}
