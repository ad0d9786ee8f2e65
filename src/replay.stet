// The replay after the whistle, of either a match that fits the commentary or the real one.
import ./fairness
import ./game { Game }
import ./pitch { Scene }
import ./reality { last_beat }

// Each beat moves for a few ticks, and then rests so that its words can be read.
const moving_ticks = 10
const ticks_per_beat = 32

pub type Replay {
  told: List<Scene>,
  real: List<Scene>,
  pub readonly shows_real: Bool = false,
  pub readonly is_playing: Bool = true,
  pub readonly beat: Size = 0,
  ticks: Size = moving_ticks,
}
  // No key changes either match, or runs off its end.
  claim every method { @told == old @told and @real == old @real }
  claim @told.size == last_beat + 1 and @real.size == last_beat + 1 and @beat <= last_beat

pub fn Replay.new(game: Game) -> Replay {
  claim fairness.fits(result.told, game.glimpses, game.lines, last_beat)
  claim fairness.has_just_the_goals(result.told, game.glimpses, game.lines)
  claim result.real == game.real_match()
  claim not result.shows_real and result.beat == 0

  Replay { told: game.replay(), real: game.real_match() }
}

pub fn Replay.tick(edit self) {
  if @ticks < ticks_per_beat {
    @ticks += 1
  } else if @beat == last_beat {
    @is_playing = false
  } else if @is_playing {
    (@beat, @ticks) = (@beat + 1, 0)
  }
}

// Playing from the end starts again.
pub fn Replay.play_or_pause(edit self) {
  @is_playing = not @is_playing
  if @is_playing and @beat == last_beat { (@beat, @ticks) = (0, moving_ticks) }
}

pub fn Replay.step_forward(edit self) {
  @is_playing = false
  if @beat < last_beat { (@beat, @ticks) = (@beat + 1, 0) }
}

pub fn Replay.step_back(edit self) {
  @is_playing = false
  if @beat > 0 { (@beat, @ticks) = (@beat - 1, moving_ticks) }
}

pub fn Replay.switch_match(edit self) { @shows_real = not @shows_real }

pub fn Replay.scenes(self) -> [Scene] {
  claim result == if @shows_real { @real } else { @told }

  if @shows_real { @real } else { @told }
}

// How far the players have come from the beat before.
pub fn Replay.percent(self) -> Int { min(@ticks, moving_ticks) * 100 / moving_ticks }
