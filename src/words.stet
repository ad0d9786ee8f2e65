// What the commentator and the listeners say. A call's words give all that it claims, and say
// nothing more about the players or the ball.
import ./calls { Call }
import ./cards { Card, CardCall }
import ./game { Line, Objection }
import ./listeners { Dash, Sighting }
import ./pitch { Ball, Fact, Team }

const minutes_per_beat = 3

pub fn minute(beat: Size) -> Text { "{beat * minutes_per_beat}'" }

// HOLDER had the ball at FROM a beat ago, and may have moved since, so never say "HOLDER at FROM".
// The call names PLAYER and TARGET, and a goal takes the score to TALLY.
fn phrases(card: Card, from: Ball) -> [Str; 2] {
  match card {
    :pass => [
      "HOLDER, from FROM, slips it to PLAYER at TARGET.",
      "HOLDER, from FROM, finds PLAYER at TARGET. Tidy.",
    ]
    :long_ball => [
      "HOLDER launches it from FROM... PLAYER kills it dead at TARGET!",
      "What a ball by HOLDER, from FROM, right onto PLAYER's toe at TARGET!",
    ]
    :dribble => [
      "HOLDER jinks from FROM to TARGET, ball on a string.",
      "HOLDER carries it from FROM to TARGET, head up.",
    ]
    :nutmeg => [
      "Through the legs! HOLDER leaves PLAYER at FROM and skips to TARGET!",
      "HOLDER nutmegs PLAYER at FROM and is away to TARGET! The cheek!",
    ]
    :run => [
      "That's PLAYER at TARGET, like a ghost in the mist.",
      "And there's PLAYER at TARGET, up to something!",
    ]
    :tackle => [
      "HOLDER had it at FROM... crunch! PLAYER takes it off HOLDER at TARGET!",
      "HOLDER had it at FROM, but PLAYER slides in and robs HOLDER at TARGET!",
    ]
    :intercept => [
      "HOLDER plays it from FROM... cut out by PLAYER at TARGET!",
      "HOLDER gives it away from FROM, and PLAYER pounces at TARGET!",
    ]
    :hoof => [
      "HOLDER hoofs it from FROM, and it's loose at TARGET.",
      "HOLDER, from FROM, aims for the moon. It drops loose at TARGET.",
    ]
    :woodwork => [
      "HOLDER shoots from FROM... OFF THE POST! It's loose at TARGET!",
      "HOLDER rattles the BAR from FROM! It drops loose at TARGET!",
    ]
    :finish => [
      "HOLDER, from FROM, must score... DOES score! GOAL! TALLY!",
      "GOAL! HOLDER tucks it away from FROM, cool as you like! TALLY!",
    ]
    :screamer => [
      "HOLDER, from all the way out at FROM... OH, WHAT A GOAL! TALLY!",
      "Surely not from FROM... HOLDER! GOAL! Would you BELIEVE it? TALLY!",
    ]
    :collect if from is :goal(_) => [
      "PLAYER gets us going again at TARGET.",
      "A glum PLAYER kicks off at TARGET.",
    ]
    :collect => [
      "It's loose at FROM, and PLAYER gathers it at TARGET.",
      "It bobbles about at FROM until PLAYER claims it at TARGET.",
    ]
  }
}

const waffles = [
  "A word, if I may, about the half-time pies.",
  "Both sides will be wanting to win this one.",
  "I'm told that there's a lovely view from here.",
  "That's either the referee or a corner flag.",
  "Hello to Mrs. Platt, who is ninety today.",
  "You could cut the atmosphere with a knife. Or a spoon.",
  "It's a game of two halves, and this is one of them.",
]

pub fn for_call(call: Call, beat: Size) -> Text {
  match call {
    :card(played) => for_card_call(played, beat)
    :score_check(_, score) => "If you've just joined us, it's {score}."
  }
}

pub fn for_card_call(call: CardCall, beat: Size) -> Text {
  phrases(call.card, call.from)[beat % 2]
    .replace("HOLDER", (call.from.holder() else call.player).title)
    .replace("PLAYER", call.player.title)
    .replace("FROM", "{call.from.square()}")
    .replace("TARGET", "{call.target}")
    .replace("TALLY", Team.all.map(team => "{call.goals_after(team)}").join("-"))
}

pub fn for_line(line: Line, beat: Size) -> Text {
  match line {
    :waffle => waffles[beat % waffles.size]
    :standing(call, _) | :withdrawn(call) => for_call(call, beat)
  }
}

pub fn for_fact(fact: Fact) -> Text {
  match fact {
    :player(player, square) => "{player.title} at {square}"
    :ball(:held(player, square)) => "{player.title} with the ball at {square}"
    :ball(:loose(square)) => "the ball loose at {square}"
    :ball(:goal(team)) => "a goal for {team.title}"
    :no_goal => "no goal"
  }
}

pub fn for_objection(objection: Objection) -> Text {
  match objection.reason {
    :dash(dash) => for_dash(dash)
    :missed_goal(team) =>
      "But the crowd saw a goal for {team.title} on {minute(objection.culprit_beat)}!"
    // That may be before the call or after it.
    :ball => "If so, nobody could have got the ball everywhere it had to be in time!"
  }
}

fn for_dash(dash: Dash) -> Text {
  steps = dash.from.square.steps_to(dash.to.square).with_noun("step", "steps")
  route = "{dash.player.title} at {for_sighting(dash.from)}, and at {for_sighting(dash.to)}?"
  match dash.to.beat - dash.from.beat {
    0 => "{route} That's two places at once!"
    beats => "{route} That's {steps}, with time for {beats}!"
  }
}

pub fn for_sighting(sighting: Sighting) -> Text { "{sighting.square} on {minute(sighting.beat)}" }
