// A game of eight deals against one rival or between two friends, in which the player sells and
// buys by turns.
import json { Json }
import random
import ./cards { Aspect, Card, Grade, Side }
import ./deal { Deal, Move }
import ./friends { Friends }
import ./reading { Wariness }
import ./rival { Bluff, Rival, Temper, biggest_bluff }
import ./round { Round }
import ./seat { Seat }

pub const deals_in_game = 8
pub const market_count = 100_000

// A market's number decides all eight rugs, so two people can play the same ones.
pub type Market = Int where 0 <= it < market_count

pub type Game {
  pub readonly market: Market,
  pub readonly earlier: List<Round> = [],
  pub readonly current: Round,
  pub readonly friends: Friends? = none,
}
  claim @earlier.size < deals_in_game
  claim every round in @earlier { round.deal.is_over() }
  // The player sells first, then buys and sells by turns, and always faces the same rival.
  claim (@current.player == :seller) == (@earlier.size % 2 == 0)
  claim every index, round in @earlier {
    (round.player == :seller) == (index % 2 == 0) and round.temper?.rival == @current.temper?.rival
  }
  // The opponent is a rival or a friend, and never both.
  claim (@current.temper is none) != (@friends is none)
  // However a game is played, it keeps its names, and its rugs stay those of its market.
  claim every method {
    @market == old @market
      and @friends == old @friends
      and (if old @has_markets_rugs() { @has_markets_rugs() })
  }

pub Game is Json

pub fn Game.new(market: Market, rival: Rival) -> Game {
  claim result.market == market and result.has_markets_rugs()
  claim result.earlier.is_empty() and is_unplayed(result.current.deal)
  claim result.rival() == rival and result.current.temper?.wariness == rival.first_wariness

  Game { market, current: rivals_round(market, 0, rival, rival.first_wariness) }
}

pub fn Game.between(market: Market, take friends: Friends) -> Game {
  claim result.market == market and result.has_markets_rugs()
  claim result.earlier.is_empty() and is_unplayed(result.current.deal)
  claim result.friends == old friends

  Game { market, current: friends_round(market, 0), friends }
}

// The same two friends in the other order. `drawn` picks one of the other markets, since they've
// seen every card in this one.
pub fn Game.rematch(self, drawn: Int) -> Game? {
  require 0 <= drawn < market_count - 1
  claim (result is none) == (@friends is none)
  claim if result is some(next) and @friends is some(friends) {
    next.market != @market
      and next.friends?.first == friends.second
      and next.friends?.second == friends.first
      and next.has_markets_rugs()
      and next.earlier.is_empty()
      and is_unplayed(next.current.deal)
  }

  Game.between(if drawn < @market { drawn } else { drawn + 1 }, (try @friends).swapped())
}

// What a market has for one deal, whoever plays it: the cards, and the bluff for a rival to make.
fn draw(market: Market, index: Int) -> (Deal, Bluff) {
  claim never panics

  var rng = random.stream(market, index)
  var cards = Aspect.all.map(aspect => Card { aspect, grade: Grade.all[rng.below(Grade.all.size)] })
  rng.shuffle(edit cards)
  bluff = rng.between(0, biggest_bluff)
  (Deal([cards[0], cards[1], cards[2]], [cards[3], cards[4], cards[5]]), bluff)
}

fn players_side(index: Int) -> Side {
  if index % 2 == 0 { :seller } else { :buyer }
}

fn rivals_round(market: Market, index: Int, rival: Rival, wariness: Wariness) -> Round {
  claim never panics

  (deal, bluff) = draw(market, index)
  Round { deal, player: players_side(index), temper: Temper { rival, wariness, bluff } }
}

fn friends_round(market: Market, index: Int) -> Round {
  claim never panics

  Round { deal: draw(market, index).0, player: players_side(index), temper: none }
}

spec fn is_unplayed(deal: Deal) -> Bool { deal.stage == :haggling and deal.offer_count() == 0 }

// Whether these are the cards that a market has for this deal.
spec fn is_markets_rug(market: Market, index: Int, deal: Deal) -> Bool {
  dealt = draw(market, index).0
  deal.seller.hand == dealt.seller.hand and deal.buyer.hand == dealt.buyer.hand
}

spec fn Game.has_markets_rugs(self) -> Bool {
  is_markets_rug(@market, @earlier.size, @current.deal)
    and every index, round in @earlier { is_markets_rug(@market, index, round.deal) }
}

// Two people who play one market get the same cards in each deal, whoever their opponents are and
// whatever moves they've made.
pub proof fn everyone_gets_the_same_rugs(yours: Game, theirs: Game, index: Int) {
  require yours.has_markets_rugs() and theirs.has_markets_rugs() and yours.market == theirs.market
  require 0 <= index < min(yours.deal_number(), theirs.deal_number())

  spec one = yours.earlier.get(index)?.deal else yours.current.deal
  spec another = theirs.earlier.get(index)?.deal else theirs.current.deal
  claim one.seller.hand == another.seller.hand and one.buyer.hand == another.buyer.hand
}

// The character that the page plays. A game between friends has none.
pub fn Game.rival(self) -> Rival? { @current.temper?.rival }

pub fn Game.is_rivals_turn(self) -> Bool {
  @rival() is not none and @current.is_turn_of(@current.opponent())
}

// The side that a move on the page is made for. Between friends, it's whichever has the turn.
pub fn Game.mover(self) -> Side {
  if @friends is none { @current.player } else { @current.deal.turn() }
}

pub fn Game.deal_number(self) -> Int { @earlier.size + 1 }

pub fn Game.is_over(self) -> Bool {
  claim result == (@settled().size == 8)

  @deal_number() == deals_in_game and @current.deal.is_over()
}

// The rounds that have been dealt, in order. The last may still be open.
pub fn Game.rounds(self) -> List<Round> {
  claim result.size == @deal_number()

  @earlier + [@current]
}

// The rounds that have ended, in order.
pub fn Game.settled(self) -> List<Round> {
  if @current.deal.is_over() { @earlier + [@current] } else { @earlier }
}

// Whether this is the game that was seen, perhaps played on, and not another in its place.
pub fn Game.continues(self, seen: Game) -> Bool {
  @market == seen.market
    and @friends == seen.friends
    and @rival() == seen.rival()
    and @earlier.starts_with(seen.earlier)
    and (@earlier.get(seen.earlier.size) else @current).deal.continues(seen.current.deal)
}

// Makes a person's move. One that the rules refuse, such as a second click, changes nothing.
pub fn Game.play(edit self, move: Move) {
  claim @earlier == old @earlier and @current.deal.worth() == old @current.deal.worth()
  claim @current.player == old @current.player and @current.temper == old @current.temper
  spec side = old (if @friends is none { @current.player } else { @current.deal.turn() })
  claim if old @current.deal.refusal(side, move) is none {
    @current.deal.follows(old @current.deal, side, move)
  } else {
    identical(self, old self)
  }

  @current.deal.play(@mover(), move) catch _ {}
}

// Makes the rival's move, if it's their turn.
pub fn Game.let_rival_move(edit self) {
  claim @earlier == old @earlier and @current.deal.worth() == old @current.deal.worth()
  claim @current.player == old @current.player and @current.temper == old @current.temper
  claim never panics

  // The move that's played is the one that the claims in rival.stet speak of. It's chosen in this
  // round's frame of mind, and from the rival's own seat.
  spec was = old @current
  spec seat = Seat.at(was.deal, was.player.other())
  claim if was.temper is some(mind) and not was.deal.is_over() and was.deal.turn() != was.player {
    @current.deal.follows(was.deal, seat.side, mind.choose(seat))
  } else {
    identical(self, old self)
  }

  // The page never moves for a friend.
  claim if @friends is not none { identical(self, old self) }

  temper = @current.temper else return
  side = @current.opponent()
  if not @current.is_turn_of(side) { return }
  move = temper.choose(Seat.at(@current.deal, side))
  @current.deal.play(side, move) catch _ { panic("a rival's moves are proved to be legal") }
}

// Two games that differ in the cards that the player is hiding look the same to the rival after the
// rival's move, just as they did before it.
pub fn the_game_keeps_your_secrets(edit one: Game, edit another: Game) {
  require one.current.player == another.current.player
  require one.current.temper == another.current.temper
  require looks_alike_to_the_rival(one.current, another.current)
  claim looks_alike_to_the_rival(one.current, another.current)

  one.let_rival_move()
  another.let_rival_move()
}

fn looks_alike_to_the_rival(one: Round, another: Round) -> Bool {
  one.deal.stage == another.deal.stage
    and one.deal.trader(one.player).offers == another.deal.trader(one.player).offers
    and one.deal.trader(one.opponent()) == another.deal.trader(one.opponent())
}

pub fn Game.next_deal(edit self) {
  // A deal can't be swapped for another while it's open, and there's no ninth.
  claim if old (@is_over() or not @current.deal.is_over()) {
    identical(self, old self)
  } else {
    @earlier == old @earlier + [old @current]
      and is_unplayed(@current.deal)
      and (if @current.temper is some(temper) { temper.wariness == wariness_after(old @current) })
  }

  if @is_over() or not @current.deal.is_over() { return }
  next = if @rival() is some(rival) {
    rivals_round(@market, @deal_number(), rival, wariness_after(@current))
  } else {
    friends_round(@market, @deal_number())
  }

  @earlier.push(@current)
  @current = next
}

// All the cards are turned over after a deal, so the rival learns whether to trust your silence.
pub fn wariness_after(round: Round) -> Wariness {
  spec was = round.temper?.wariness else 10
  spec held = round.value_held_by(round.player)
  spec guess = Seat.at(round.deal, round.opponent()).their_hand().hand_guess(was)
  spec was_fooled = if round.player == :seller { guess > held } else { guess < held }
  claim result
    == if guess == held { was } else if was_fooled { min(was + 1, 10) } else { max(was - 1, 3) }

  misjudgment = round.misjudgment_of(round.player)
  change = if misjudgment > 0 { 1 } else if misjudgment < 0 { -1 } else { 0 }
  wariness = round.wariness_toward(round.player)
  Wariness.of(wariness + change) else wariness
}
