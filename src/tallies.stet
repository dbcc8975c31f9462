// Counts one team's shots, rebounds, assists, steals, blocks, turnovers and fouls, by player.
import ./plays { Play, Shot }
import ./teams { Jersey, Side }

pub type Stat =
  | field_goal
  | field_goal_attempt
  | three
  | three_attempt
  | free_throw
  | free_throw_attempt
  | offensive_rebound
  | defensive_rebound
  | assist
  | steal
  | block
  | turnover
  | personal_foul
  | technical_foul

pub fn Stat.may_name_nobody(self) -> Bool {
  self is :offensive_rebound | :defensive_rebound | :turnover | :technical_foul
}

// What names no player is counted under none.
pub type Tallies { counts: Map<(Jersey?, Stat), Int> = Map() }

pub fn Tallies.of(plays: [Play], side: Side) -> Tallies {
  var tallies = Tallies {}
  for play in plays {
    if play.side == side { tallies.add_own(play) } else { tallies.add_opponents(play) }
  }

  tallies
}

pub fn Tallies.count(self, player: Jersey?, stat: Stat) -> Int {
  @counts.get((player, stat)) else 0
}

pub fn Tallies.total(self, stat: Stat) -> Int {
  @counts.entry_list().sum(entry => if entry.key.1 == stat { entry.value } else { 0 })
}

fn Tallies.add(edit self, player: Jersey?, stat: Stat) { @counts.increment((player, stat)) }

fn Tallies.add_own(edit self, play: Play) {
  match play.event {
    :shot(shot) => @add_shot(shot)
    :free_throw(attempt) => {
      @add(attempt.shooter, :free_throw_attempt)
      if attempt.is_made { @add(attempt.shooter, :free_throw) }
    }
    :rebound(rebound) =>
      @add(rebound.by, if rebound.is_offensive { :offensive_rebound } else { :defensive_rebound })
    :turnover(turnover) => @add(turnover.by, :turnover)
    :foul(foul) => {
      @add(foul.by, if foul.kind == :technical { :technical_foul } else { :personal_foul })
      if foul.kind == :offensive { @add(foul.by, :turnover) }
    }
    :jump_ball(_) | :substitution(_) | :new_lineup(_) => {}
  }
}

fn Tallies.add_shot(edit self, shot: Shot) {
  @add(shot.shooter, :field_goal_attempt)
  if shot.value == 3 { @add(shot.shooter, :three_attempt) }
  if shot.outcome is :made(assist) {
    @add(shot.shooter, :field_goal)
    if shot.value == 3 { @add(shot.shooter, :three) }
    if assist is not none { @add(assist, :assist) }
  }
}

// A block or a steal is part of the other team's play.
fn Tallies.add_opponents(edit self, play: Play) {
  if play.event is :shot(Shot { outcome: :missed(some(blocker)), .. }) { @add(blocker, :block) }
  if play.event is :turnover(turnover) and turnover.steal is some(thief) { @add(thief, :steal) }
}
