// What the page says to the players.
import ../rules/game { Game }
import ../rules/grid { Direction, Square }
import ../rules/hint { Hint }
import ../rules/pair { Refusal, Who }
import ../rules/plan { Plan }
import ../rules/school { Equipment }
import ./card { Result }

const cured = "Juno and Otis have their own eyes back."

// What to do next, for when there's nothing more pressing to say.
pub fn advice(game: Game, walker: Who, hint: Hint?) -> Text {
  if game.is_won() { return cured }
  if hint is some(given) {
    return "Hint: walk {given.who.title} to the star, while {given.who.friend().title} stays put. Ask again to be walked there."
  }

  if game.now.missing.is_empty() { return "That’s everything! Stand side by side to swap back." }
  if game.now.steps == 0 {
    return "Their eyesight has been swapped! Find the equipment that will swap it back. "
      + "A pupil can step only where their friend can see."
  }

  if is_stuck_at_swing_door(game, walker) { return swing_door_tip(walker) }
  if needs_balcony(game, walker) {
    return "A maze has to be watched from above. Send one of them up to the balcony."
  }

  "{walker.friend().title} is watching. {walker.title} can walk to any dot."
}

fn is_stuck_at_swing_door(game: Game, who: Who) -> Bool {
  (plan, now) = (game.school.plan, game.now)
  plan.barrier(now.pair.square(who), now.facing(who)) == :swing_door
    and pair.refusal(plan, now.pair, who, now.facing(who)) == :out_of_sight
}

fn swing_door_tip(who: Who) -> Text {
  "{who.friend().title} has to see both sides of that swing door. Is there a window to watch from?"
}

fn needs_balcony(game: Game, who: Who) -> Bool {
  room = game.school.room_at(game.now.pair.square(who)) else return false
  room.kind.has_balcony()
    and game.now.missing.any(piece => room.has(piece.square))
    and Who.all.all(either => game.school.plan.tile(game.now.pair.square(either)).floor == 0)
}

pub fn explain(game: Game, who: Who, direction: Direction, refusal: Refusal) -> Text {
  (name, friend) = (who.title, who.friend().title)
  (plan, square) = (game.school.plan, game.now.pair.square(who))
  match refusal {
    :game_over => cured
    :friend_in_way => "{friend} is in {name}’s way."
    :blocked => "{name} can’t get past the {obstacle(plan, square, direction)}."
    :out_of_sight if plan.barrier(square, direction) == :swing_door => swing_door_tip(who)
    :out_of_sight =>
      "{friend} can’t see that square, so {name} won’t step there. Move {friend} for a better view."
  }
}

// `refusal` is what one of the friend's later moves would have met.
pub fn explain_take_back(who: Who, refusal: Refusal) -> Text {
  (name, friend) = (who.title, who.friend().title)
  reason = match refusal {
    :friend_in_way => "{friend} has been on that square since"
    :out_of_sight => "{friend} has since stepped out of sight of that square"
    :game_over => "they’d have swapped back before {friend}’s last move"
    :blocked => panic("the friend has been that way already")
  }

  "{name} can’t take that step back: {reason}. Take back {friend}’s moves first."
}

pub fn found(who: Who, equipment: Equipment) -> Text {
  "{who.title} found the {equipment.title.lower_ascii()}!"
}

pub fn out_of_range(who: Who) -> Text {
  "{who.title} can’t get there in sight of {who.friend().title}. Pick a dot, or click {who.friend().title} to change over."
}

fn obstacle(plan: Plan, square: Square, direction: Direction) -> Text {
  barrier = plan.barrier(square, direction)
  name = if barrier.is_passable {
    plan.tile(square.next(direction)).furniture?.name else "drop"
  } else {
    barrier.name
  }

  name.replace("_", " ")
}

pub fn whereabouts(game: Game, who: Who) -> Text {
  square = game.now.pair.square(who)
  room = game.school.room_at(square)?.kind.title else "Outside"
  level = match game.school.plan.tile(square).floor {
    0 => ""
    plan.balcony_height => " balcony"
    else => " stairs"
  }

  "{room}{level}, facing {game.now.facing(who).name}"
}

pub fn describe(result: Result) -> Text {
  (leaps, steps) =
    (result.leaps.with_noun("leap", "leaps"), result.steps.with_noun("step", "steps"))
  "{result.grade.title}, in {leaps} and {steps}"
}
