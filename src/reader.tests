// Reads a call's words as a listener would, without looking at what the game holds the call to.
// New words fail until they're listed here, so list them by what they mean in plain English.
import ./cards { CardCall }
import ./helpers { ball_at }
import ./pitch { Clue, Team }
import ./words

// These say nothing about where anyone or the ball is on any beat, or about who has it.
const color: List<Text> = [
  "Tidy",
  "Through the legs",
  "The cheek",
  "crunch",
  "OFF THE POST",
  "DOES score",
  "OH, WHAT A",
  "cool as you like",
  "Surely not",
  "Would you BELIEVE it",
  "A glum",
  "What a ball by",
  "That's",
  "like a ghost in the mist",
  "And there's",
  "up to something",
  "aims for the moon",
  "must score",
]

type Reading { unread: Text, clues: List<Clue> = [] }

fn Reading.hear(edit self, meaning: [Clue], wordings: [Text]) {
  for wording in wordings {
    if not @unread.contains(wording) { continue }
    @unread = @unread.replace(wording, ".")
    @clues.extend(meaning)
  }
}

// All that the words of a call at `beat` tell a listener about the players and the ball.
pub fn meaning_of(call: CardCall, beat: Size) -> Set<Clue> {
  CardCall { player, target, .. } = call
  (holder, from) = (call.from.holder() else player, call.from.square())
  (h, p) = (holder.title, player.title)
  had_it = ball_at(beat - 1, :held(holder, from))
  gets_it = ball_at(beat, :held(player, target))
  rivals: Team = if player.team is :rovers { :town } else { :rovers }

  said = words.for_card_call(call, beat)
  var reading = Reading { unread: said }
  reading.hear(
    [had_it],
    [
      "{h}, from {from},",
      "{h} launches it from {from}",
      "{h} jinks from {from}",
      "{h} carries it from {from}",
      "{h} had it at {from}",
      "{h} gives it away from {from}",
      "{h} plays it from {from}",
      "{h} hoofs it from {from}",
      "{h} shoots from {from}",
      "{h} rattles the BAR from {from}",
      "{h} tucks it away from {from}",
      "{h}, from all the way out at {from}",
      "from {from}... {h}!",
    ],
  )
  reading.hear(
    [had_it, Clue { beat, fact: :player(player, from) }],
    ["{h} leaves {p} at {from}", "{h} nutmegs {p} at {from}"],
  )
  reading.hear(
    [ball_at(beat, :held(holder, target))],
    [
      "to {target}, ball on a string",
      "to {target}, head up",
      "and skips to {target}",
      "and is away to {target}",
    ],
  )
  reading.hear(
    [gets_it],
    [
      "slips it to {p} at {target}",
      "finds {p} at {target}",
      "{p} kills it dead at {target}",
      "right onto {p}'s toe at {target}",
      "cut out by {p} at {target}",
      "and {p} pounces at {target}",
      "{p} gathers it at {target}",
      "{p} claims it at {target}",
    ],
  )
  reading.hear(
    [ball_at(beat - 1, :goal(rivals)), gets_it],
    ["{p} gets us going again at {target}", "{p} kicks off at {target}"],
  )
  reading.hear(
    [ball_at(beat - 1, :loose(from))],
    ["It's loose at {from}, and", "It bobbles about at {from} until"],
  )
  reading.hear(
    [ball_at(beat, :loose(target))],
    ["and it's loose at {target}", "It's loose at {target}", "It drops loose at {target}"],
  )
  reading.hear(
    [gets_it, Clue { beat, fact: :player(holder, target) }],
    ["{p} takes it off {h} at {target}", "but {p} slides in and robs {h} at {target}"],
  )

  reading.hear([ball_at(beat, :goal(holder.team))], ["GOAL"])

  // The fog says "Kay at D2" of the minute itself, so that's what it means in a call.
  reading.hear([Clue { beat, fact: :player(holder, from) }], ["{h} at {from}"])
  reading.hear([Clue { beat, fact: :player(player, target) }], ["{p} at {target}"])

  reading.hear([], color)
  if reading.unread.bytes.any(byte => byte.is_letter()) {
    panic("can't tell what '{reading.unread}' means in '{said}'")
  }

  with_holders_placed(reading.clues)
}

// Whoever has the ball on a square is on that square.
pub fn with_holders_placed(clues: [Clue]) -> Set<Clue> {
  var all = Set.of(clues)
  for clue in clues {
    if clue.fact is :ball(:held(player, square)) {
      all.add(Clue { ..clue, fact: :player(player, square) })
    }
  }

  all
}
