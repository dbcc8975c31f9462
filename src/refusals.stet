// Why the court refuses a code, and how that's put to the analyst.
import ./codes
import ./plays { Play }
import ./teams { Both, Jersey, Player, Roster, Side }

pub type Refusal =
  | impossible(Objection)  // the code names its team, which can't have made the play
  | fits_neither(Both<Objection>)
  | fits_both(Both<Play>)

pub fn Refusal.message(self, rosters: Both<Roster>) -> Text {
  match self {
    :impossible(objection) => objection.message(rosters)
    :fits_neither(Both { home, visitors }) if home == visitors => home.message(rosters)
    :fits_neither(Both { home, visitors }) =>
      "{home.message(rosters)}, and {visitors.message(rosters)}"
    :fits_both(Both { home, visitors }) => {
      home_code = "{home.explicit_code()} for {rosters.home.name}"
      visitors_code = "{visitors.explicit_code()} for {rosters.visitors.name}"
      "it could be either team, so write {home_code} or {visitors_code}"
    }
  }
}

// Why one team can't have made a play.
pub type Objection =
  | not_on_court(Side, Jersey)
  | already_on_court(Side, Jersey)
  | not_on_roster(Side, Jersey)
  | has_ball(Side)
  | foul_by_offense(Side)
  | rebound_due
  | nothing_to_rebound
  | free_throw_due(Side)
  | no_free_throw_due
  | wrong_shooter(Side, expected: Jersey)
  | unknown_shooter
  | no_ball_winner
  | ball_winner_left(Player)
  | own_assist
  | no_basket_for_one_shot
  | no_score_for_ampersand

fn Objection.message(self, rosters: Both<Roster>) -> Text {
  match self {
    :not_on_court(side, jersey) => "{jersey} isn't on court for {rosters.of(side).name}"
    :already_on_court(side, jersey) => "{jersey} is already on court for {rosters.of(side).name}"
    :not_on_roster(side, jersey) => "{jersey} isn't on the roster of {rosters.of(side).name}"
    :has_ball(side) => "the ball is with {rosters.of(side).name}"
    :foul_by_offense(side) =>
      "the ball is with {rosters.of(side).name}, so their foul is an offensive one, as in 5of"
    :rebound_due => "the last miss has no rebound yet"
    :nothing_to_rebound => "there's no miss to rebound"
    :free_throw_due(side) => "a free throw is due for {rosters.of(side).name}"
    :no_free_throw_due => "no free throw is due"
    :wrong_shooter(side, expected) => "{rosters.of(side).player_label(expected)} is at the line"
    :unknown_shooter => "the shooter's number is needed, as in 23+1"
    :no_ball_winner => "the shooter's number is needed, as in 23+2"
    :ball_winner_left(Player { side, jersey }) =>
      "{jersey} isn't on court for {rosters.of(side).name}, so the shooter's number is needed"
        + "; if the shot was {jersey}'s, put it before the lineup change"
    :own_assist => codes.CodeError.same_player_twice.message
    :no_basket_for_one_shot => "a foul gives one free throw only just after the other team's basket"
    :no_score_for_ampersand => "a foul takes & only just after the other team's score"
  }
}
