// The state of the interface: which screen is up, and where the chosen card is aimed.
import ./cards { CardCall }
import ./game { Game, Objection, Slot }
import ./pitch { Column, Player, Row, Square }
import ./replay { Replay }

// A card that has no call to make names no player.
pub data Aim { slot: Slot, player: Player?, target: Square }

// The pages of rules, in order.
pub type Page = play | score | cards

pub type Screen = rules(Page) | choosing | aiming(Aim) | objection(Objection) | whistle(Replay)

// Why a score check or a swap wasn't allowed.
pub type Refusal = too_soon | second_swap

pub type App {
  pub readonly seed: u32,
  pub readonly game: Game,
  // Only `go_to` changes which screen is up.
  pub readonly screen: Screen = :choosing,
  // It lasts until something else is done.
  pub readonly refusal: Refusal? = none,
}

pub fn App.new(seed: u32) -> App { App { seed, game: Game.new(seed) } }

// The booth is on air until the whistle. So are the rules, but only once a line has been said: at
// the kickoff they're off air, even if they're read again.
pub fn App.is_on_air(self) -> Bool {
  match @screen {
    :rules(_) => @game.beat() > 0
    :choosing | :aiming(_) | :objection(_) => true
    :whistle(_) => false
  }
}

pub fn App.read_rules(edit self, page: Page) { @go_to(:rules(page)) }

// The replay that's on screen, for its keys and its timer to drive.
pub fn App.replay(self) -> edit Replay? {
  if edit @screen is :whistle(replay) { replay } else { none }
}

// Picks up a card, and aims it at the most forward of its calls that fit the story.
pub fn App.choose(edit self, slot: Slot) {
  call = @game.calls(slot).min_by(call => (not @game.fits_story(call), steps_from_scoring(call)))
  @go_to(:aiming(Aim { slot, player: call?.player, target: call?.target else @game.ball.square() }))
}

fn steps_from_scoring(call: CardCall) -> Int {
  mover = if call.ball_after() is some(:held(holder, _)) { holder } else { call.player }
  mover.team.steps_to_net(call.target)
}

// The aim stops at the edge of the field.
pub fn App.move_aim(edit self, columns: Int, rows: Int) {
  :aiming(aim) = @screen else return
  column = Column.of(aim.target.column + columns) else return
  row = Row.of(aim.target.row + rows) else return
  @go_to(:aiming(Aim { ..aim, target: Square { column, row } }))
}

// The players that a card can name.
pub fn App.players_for(self, slot: Slot) -> List<Player> {
  calls = @game.calls(slot)
  Player.all.filter(player => calls.any(call => call.player == player))
}

pub fn App.next_player(edit self) {
  :aiming(aim) = @screen else return
  players = @players_for(aim.slot)
  position = players.find_where(player => player == aim.player) else return
  @go_to(:aiming(Aim { ..aim, player: players[(position + 1) % players.size] }))
}

pub fn App.call_for(self, aim: Aim) -> CardCall? {
  @game.calls(aim.slot).first_where(call => call.player == aim.player and call.target == aim.target)
}

pub fn App.announce(edit self) {
  :aiming(aim) = @screen else return
  call = @call_for(aim) else return

  // allow(slow-guard): it lists a few dozen calls, once for each card that is played.
  @game.announce(aim.slot, call)
  @hear_listeners()
}

pub fn App.waffle(edit self) {
  :aiming(aim) = @screen else return
  @game.waffle(aim.slot)
  @hear_listeners()
}

// It takes a card to make a score check, but none to learn that it's too soon.
pub fn App.check_score(edit self) {
  if not @game.can_check_score() {
    @refusal = :too_soon
  } else if @screen is :aiming(aim) {
    @game.check_score(aim.slot)
    @hear_listeners()
  }
}

pub fn App.swap(edit self) {
  :aiming(aim) = @screen else return
  if @game.can_swap() {
    @game.swap(aim.slot)
    @go_to(:choosing)
  } else {
    @refusal = :second_swap
  }
}

fn App.hear_listeners(edit self) {
  if @game.new_objection() is some(objection) { @go_to(:objection(objection)) } else { @carry_on() }
}

// Goes back to the hand, or to the result once the match is over.
pub fn App.carry_on(edit self) {
  @go_to(if @game.is_over() { :whistle(Replay.new(@game)) } else { :choosing })
}

fn App.go_to(edit self, take screen: Screen) {
  @screen = screen
  @refusal = none
}
