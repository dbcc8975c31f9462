import ./codes
import ./game_file
import ./samples { sample_rosters }

fn new_court() -> Court { Court(game_file.read(sample_rosters).rosters()) }

fn lineup(numbers: Str) -> Lineup {
  Lineup.of(numbers.words().map(word => "{word}")) else panic("a test lists five numbers")
}

fn follow(text: Str) -> List<Play> {
  var court = new_court()
  text.words().map(word => court.play(codes.parse(word)))
}

fn explicit(text: Str) -> Text { follow(text).map(play => play.explicit_code()).join(" ") }

test "the ball decides whose shot or turnover it is" {
  expect explicit("jv 23+2 23+3 23t 23ts11 t 11m2b23")
    == "jv v23+2 h23+3 v23t h23tsv11 vt h11m2bv23"
}

test "with no jump ball, a play that only one team could make says who has the ball" {
  expect explicit("5+2 23+2") == "v5+2 h23+2"
  expect explicit("23+2a4 23+2") == "h23+2ah4 v23+2"
  expect explicit("23m2b4") == "v23m2bh4"
  expect explicit("23ts5") == "h23tsv5"
  expect explicit("23+2") fails Refusal.fits_both(_)
}

test "either team can rebound, so a shared number needs its letter" {
  expect explicit("jh 23m3 r11") fails Refusal.fits_both(_)
  expect explicit("jh 23m3 r") fails Refusal.fits_both(_)
  expect explicit("jh 23m3 rh11 11+2a4") == "jh h23m3 rh11 h11+2ah4"
  expect explicit("jh 23m3 r5 11+2") == "jh h23m3 rv5 v11+2"
}

test "a rebound is offensive if the team that shot gets it" {
  expect follow("1m2 r2")[1].event == :rebound(Rebound { by: "2", is_offensive: true })
  expect follow("1m2 rv")[1].event == :rebound(Rebound { by: none, is_offensive: false })
}

test "a jump ball settles a held ball or a loose one" {
  expect explicit("jh j5 23m2 j1 23+2") == "jh jv5 v23m2 jh1 h23+2"
}

test "a play that the state rules out is refused, even with a team letter" {
  expect explicit("jh v5+2") fails Refusal.impossible(:has_ball(:home))
  expect explicit("1+2 h1t") fails Refusal.impossible(:has_ball(:visitors))
  expect explicit("1m2 h1+2") fails Refusal.impossible(:rebound_due)
  expect explicit("1+2 rv5") fails Refusal.impossible(:nothing_to_rebound)
  expect explicit("h1+2a5") fails Refusal.impossible(:not_on_court(:home, "5"))
  expect explicit("h1m2b2") fails Refusal.impossible(:not_on_court(:visitors, "2"))
  expect explicit("jh 5+2") fails Refusal.fits_neither(Both {
    home: :not_on_court(:home, "5"),
    visitors: :has_ball(:home),
  })
}

test "a substitution belongs to the team that has one player on court and the other on the bench" {
  expect explicit("3/23") == "h3/h23"
  expect explicit("4/23") == "v4/v23"
  expect explicit("30/1 30/23") == "h30/h1 v30/v23"
  expect explicit("30/23") fails Refusal.fits_both(_)
  expect explicit("h1/2") fails Refusal.impossible(:already_on_court(:home, "1"))
  expect explicit("h9/2") fails Refusal.impossible(:not_on_roster(:home, "9"))
  expect explicit("h3/30") fails Refusal.impossible(:not_on_court(:home, "30"))
}

test "a substitution changes which numbers are shared, and leaves the ball alone" {
  expect explicit("3/11 jh 23m3 r11") == "h3/h11 jh h23m3 rv11"
  expect explicit("4/5 jh 23m3 r4") fails Refusal.fits_both(_)
  expect explicit("5+2 3/1 23+2") == "v5+2 h3/h1 h23+2"
  expect explicit("3/1 h1+2") fails Refusal.impossible(:not_on_court(:home, "1"))
}

test "a play is credited to the five who are on court" {
  plays = follow("1+2 3/1 v=4,5,6,7,30 5+2")
  expect plays[0].lineups == Both { home: lineup("23 11 1 2 4"), visitors: lineup("23 11 5 6 7") }
  expect plays[3].lineups == Both { home: lineup("23 11 3 2 4"), visitors: lineup("4 30 5 6 7") }
  expect explicit("h=1,2,3,4,5") fails Refusal.impossible(:not_on_roster(:home, "5"))
}

// Writes each play's possession as its team's letter and its number, or as - if it has none.
fn possessions(text: Str) -> Text {
  labels =
    follow(text).map(play => play.possession.map(it => "{it.side.letter}{it.number}") else "-")
  labels.join(" ")
}

test "an offensive rebound continues the possession" {
  expect possessions("jh 23m3 rh11 11+2a4") == "h1 h1 h1 h1"
  expect possessions("1m3 rh 3/1 3m2 r3 3+2 5+2") == "h1 h1 - h1 h1 h1 v2"
}

test "a basket, a defensive rebound, a turnover or a lost jump ball ends the possession" {
  expect possessions("1+2 5m2 r1 1t 5m2 jv jh 1+2") == "h1 v2 v2 h3 v4 v4 v4 h5"
}

test "a possession doesn't carry over into the next period" {
  var court = new_court()
  _ = court.play(codes.parse("1m2"))
  _ = court.play(codes.parse("r5"))
  court.start_period()
  expect court.play(codes.parse("1+2")).possession == Possession { number: 2, side: :home }
}

test "a foul is the defense's, and an offensive foul gives up the ball" {
  expect explicit("jh 23f11 23of 23+2") == "jh v23fh11 h23of v23+2"
  expect possessions("jh 23f11 23of 23+2") == "h1 h1 h1 v2"
  expect explicit("jh h1f") fails Refusal.impossible(:foul_by_offense(:home))
  expect explicit("jh v5of") fails Refusal.impossible(:has_ball(:home))
  expect possessions("5f 23+2") == "h1 h1"
}

test "either team can foul over a loose ball, and the other team gets it" {
  expect explicit("1m2 23f") fails Refusal.fits_both(_)
  expect explicit("1m2 23f1 23+2") == "h1m2 v23fh1 h23+2"
  expect possessions("1m2 5f 23+2") == "h1 h1 h1"
  expect possessions("1m2 2f 23+2") == "h1 h1 v2"
}

test "the fouled player shoots, and the last free throw decides who has the ball" {
  expect explicit("jh 23f11x2 m + 23+2") == "jh v23fh11x2 h11m1 h11+1 v23+2"
  expect explicit("5fx3 23+1 + m r1 23+2") == "v5fx3 h23+1 h23+1 h23m1 rh1 h23+2"
  expect possessions("5f1x2 + m r1 1+2 2f5x2 + + 1t") == "h1 h1 h1 h1 h1 v2 v2 v2 h3"
  expect possessions("1m2 2f5x2 + + 1t") == "h1 h1 v2 v2 h3"
}

test "an and-one is shot by the scorer, in the same possession" {
  expect explicit("jh 23+2 23fx1 + 23+2") == "jh h23+2 v23fh23x1 h23+1 v23+2"
  expect explicit("1+2 5f2x1 +") == "h1+2 v5fh2x1 h2+1"
  expect possessions("1+2 5fx1 m r2 2+2 5t") == "h1 h1 h1 h1 h1 v2"
  expect explicit("1+2 h2fx1") fails Refusal.impossible(:no_basket_for_one_shot)
  expect explicit("1m2 v5fx1") fails Refusal.impossible(:no_basket_for_one_shot)
}

test "a foul with & is by the team that was scored on, in the basket's possession" {
  expect explicit("1+2 &23f11x2 + + 23+2") == "h1+2 &v23fh11x2 h11+1 h11+1 v23+2"
  expect possessions("1+2 &23f11x2 + + 23+2") == "h1 h1 h1 h1 v2"
  expect possessions("1+2 &23f11x1+1 m r2 23+2") == "h1 h1 h1 h1 h1"
  expect explicit("1+2 &23ff11 + m 23+2") == "h1+2 &v23ffh11x2 h11+1 h11m1 h23+2"
  expect possessions("1+2 &23ff11 + m 23+2") == "h1 h1 h1 h1 h1"
  expect explicit("1+2 &23f 23+2") == "h1+2 &v23f h23+2"
  expect possessions("1+2 &23f 23+2") == "h1 h1 h1"
}

test "& is accepted just where the same team's fx1 is" {
  foul = each("f", "fx1", "fx2", "fx3", "fx1+1", "ff", "ffx1", "ffx3")
  for before in ["1+2", "1+2 3/1", "1+2 htf 5+1", "5f1x2 m +", "1+2 5fx1 +"] {
    expect follow("{before} 23fx1").last()?.side == :visitors
    expect follow("{before} &23{foul}").last()?.side == :visitors
    expect follow("{before} &h23{foul}") fails Refusal.impossible(:no_score_for_ampersand)
  }

  for before in [
    "", "jh", "1m2", "1t", "1+2 &5f", "jh 5ff1 + +", "jh vtf 1+1", "1+2 htf", "5f1x2 +",
  ] {
    expect follow("{before} 23fx1") fails Refusal.fits_neither(_)
    expect follow("{before} &23{foul}") fails Refusal.fits_neither(_)
  }
}

test "with x1, & changes nothing, and only then is the scorer the one fouled" {
  foul = each("fx1", "f2x1", "ffx1", "ff2x1")
  expect follow("1+2 &23{foul} +") == follow("1+2 v23{foul} +")
  expect explicit("1+2 &23fx1") == "h1+2 v23fh1x1"
  expect explicit("1+2 &23{each("fx2", "fx1+1", "ff")} h+") fails Refusal.impossible(
    :unknown_shooter
  )
}

test "a personal foul after a basket, with neither & nor x1, is by the team that scored" {
  expect explicit("1+2 23f11x2 +") == "h1+2 h23fv11x2 v11+1"
}

test "a one-and-one has a second shot only if the first goes in" {
  expect explicit("5f1x1+1 + + 23t") == "v5fh1x1+1 h1+1 h1+1 v23t"
  expect explicit("5f1x1+1 m r5") == "v5fh1x1+1 h1m1 rv5"
  expect explicit("5f1x1+1 m h+") fails Refusal.impossible(:no_free_throw_due)
}

test "play waits for the free throws" {
  expect explicit(
    "5f1x2 m {each("rh1", "h1+2", "ht", "v5f", "jh", "v5+1")}"
  ) fails Refusal.impossible(:free_throw_due(:home))
  expect explicit("5f1x2 h2+1") fails Refusal.impossible(:wrong_shooter(:home, "1"))
  expect explicit("5fx2 h+") fails Refusal.impossible(:unknown_shooter)
}

test "a free throw is credited to the five who were on court at the foul" {
  plays = follow("5f1x2 + 3/2 4/5 + 4t")
  expect plays[4].lineups == plays[0].lineups
  expect plays[5].lineups == Both { home: lineup("23 11 1 3 4"), visitors: lineup("23 11 4 6 7") }
}

test "a shooter who leaves the court is replaced by one who's named" {
  expect explicit("5f1x2 3/1 3+1 +") == "v5fh1x2 h3/h1 h3+1 h3+1"
  expect explicit("5f1x2 3/1 h+") fails Refusal.impossible(:unknown_shooter)
}

test "after a flagrant foul's free throws, the same team has the ball" {
  expect explicit("jh 5ff1 + {each("+", "m")} 23+2").ends_with("h23+2")
  expect possessions("jh 5ff1 + + 1+2 5ffx1 + 1t") == "h1 h1 h1 h1 h1 h1 h1 h1"
  expect possessions("1m2 r5 5ff1 + + 1t") == "h1 h1 v2 h3 h3 h3"
  expect explicit("jh 23ff") fails Refusal.fits_both(_)
}

test "a take foul is accepted where a personal foul with no free throws is, in that possession" {
  before = each("", "jh", "jv", "1+2", "1m2", "1m2 r5", "1t", "5f1x2 +", "5f1x2 + +", "jh vtf")
  (by, on) = (each("23", "h23", "v23", "1", "5", "3"), each("", "11", "2", "6"))
  personal = follow("{before} {by}f{on}") catch _ {
    expect follow("{before} {by}kf{on}") fails Refusal(_)
    return
  }

  expect follow("{before} {by}kf{on}").map(play => (play.side, play.possession))
    == personal.map(play => (play.side, play.possession))
}

test "a take foul is never a foul on the basket" {
  expect explicit("1+2 23kf11 +") == "h1+2 h23kfv11x1 v11+1"
  expect explicit("1+2 23kfx1") == "h1+2 h23kfx1"
  expect explicit("1+2 v5kf1") fails Refusal.impossible(:foul_by_offense(:visitors))
}

test "anyone on court shoots for a take foul, and that team keeps the ball" {
  shot = each("+", "m", "23+1", "5m1")
  expect explicit("1+2 1kf11 {shot} 23+2").ends_with("v23+2")
  expect possessions("1+2 1kf11 {shot} 23+2") == "h1 v2 v2 v2"
  expect explicit("1+2 1kf11 {shot} rv5") fails Refusal.impossible(:nothing_to_rebound)
  expect explicit("1+2 1kf11 {shot} &h1f") fails Refusal.impossible(:no_score_for_ampersand)
  expect explicit("1+2 1kf11 v4+1") fails Refusal.impossible(:not_on_court(:visitors, "4"))
  expect explicit("1+2 {each("1kf", "1kf11 v4/11")} v+") fails Refusal.impossible(:unknown_shooter)
}

test "a technical foul leaves the ball where it was, and is in no possession" {
  expect explicit("jh 1tf 23+1 23+2") == "jh h1tfx1 v23+1 h23+2"
  expect possessions("jh 1tf 23m1 23m2 vtf 1+1 r1") == "h1 - - h1 - - h1"
  expect explicit("1+2 5tf 2+1 23t") == "h1+2 v5tfx1 h2+1 v23t"
  expect explicit("1tfx0 5tfx0 1+2") == "h1tfx0 v5tfx0 h1+2"
  expect explicit("jh tf") fails Refusal.fits_both(_)
}

test "technical free throws come first, in the order of their fouls" {
  expect explicit("5f1x2 + htf vtf 23+1 23+1 m r5")
    == "v5fh1x2 h1+1 htfx1 vtfx1 v23+1 h23+1 h1m1 rv5"
}

test "two players may share a technical foul's free throws" {
  expect explicit("vtfx2 11+1 4+1") == "vtfx2 h11+1 h4+1"
  expect explicit("vtfx2 4m1 23m1") == "vtfx2 h4m1 h23m1"
  expect explicit("vtfx2 4+1 m") == "vtfx2 h4+1 h4m1"
  expect explicit("vtfx2 4+1 h3+1") fails Refusal.impossible(:not_on_court(:home, "3"))
  expect explicit("vtfx2 4+1 v5+1") fails Refusal.impossible(:free_throw_due(:home))
  expect explicit("vtfx2 4+1 3/4 h+") fails Refusal.impossible(:unknown_shooter)
}

test "a personal or flagrant foul's free throws can't be shared" {
  expect explicit("1+2 {each("&5fx2", "&5ff", "&5f1x1+1")} 1+1 h2+1") fails Refusal.impossible(
    :wrong_shooter(:home, "1")
  )
}

test "a scorer who has left the court doesn't rule out a foul on the basket" {
  expect explicit("1+2 3/1 23fx1 3+1") == "h1+2 h3/h1 v23fx1 h3+1"
  expect explicit("1+2 3/1 23ffx1") fails Refusal.fits_both(_)
}

test "every kind of play that either team could have made needs its letter" {
  expect explicit(
    each(
      "j23",
      "jh j",
      "23m2b11",
      "t",
      "23of11",
      "23f11x2",
      "1m2 23f11",
      "1m2 23kf11",
      "jh 23ff11",
      "jh 23tf",
    )
  ) fails Refusal.fits_both(_)
}

test "a field goal with no number is by the player who just got the ball" {
  expect explicit("1m3 rh11 m2 rv11 +3") == "h1m3 rh11 h11m2 rv11 v11+3"
  expect explicit("1ts23 +2a11 ts23 m3b11") == "h1tsv23 v23+2av11 htsv23 v23m3bh11"
  expect explicit("jv23 vm2 j1 h+2") == "jv23 v23m2 jh1 h1+2"
}

test "a field goal with no number is a shot like any other" {
  after = each("23+2", "23fx1 +", "&23f11x2 + m")
  expect follow("1m2 r2 +2 {after}") == follow("1m2 r2 2+2 {after}")
}

test "lineup changes may come before a field goal with no number, if its shooter is on court" {
  changes = each("3/1", "v4/11", "h=11,1,2,3,4", "3/11 11/3")
  expect explicit("1m2 rh11 {changes} +2").ends_with(" h11+2")
  expect explicit("1m2 rh11 {each("3/11", "h=23,1,2,3,4")} +2") fails Refusal.impossible(
    :ball_winner_left(Player { side: :home, jersey: "11" })
  )
}
