// What has become of one pair on an order, and of the pairs that replaced it.
//
// The pair that was bought is generation 0, and each exchange hands out the next generation. So an
// exchanged pair can't come back again, but its replacement can.
import json { Json }
import ./orders { ShoeSize }

// What the customer asks for when they hand a pair back.
pub type Wish = refund | exchange(ShoeSize)

// What the warehouse says about an exchange.
pub type Answer = reserved(reservation: Text) | sold_out

// `settlement` is the position of the settlement that made it, among the order's.
pub data Exchange { size: ShoeSize, reservation: Text, settlement: Size }
pub data Refund { wish: Wish, settlement: Size }

pub type State = kept | waiting(Wish) | refunded(Refund)
pub type Outcome = exchanged(Exchange) | refunded(Refund)

// Each earlier generation has an exchange, and `state` is about the latest.
pub type History { pub readonly exchanges: List<Exchange>, pub readonly state: State }
  claim every method { follows(old self, self) }

pub History is Json

// A returned pair has one outcome, which stands for good. So does its wish, which the warehouse may
// already have acted on.
pub spec fn follows(earlier: History, later: History) -> Bool {
  // These two read the fields, so that a slip in `outcome` or `wish` can't hide a second outcome.
  if not earlier.exchanges.is_prefix_of(later.exchanges) { return false }
  if earlier.state is :refunded(_) and later != earlier { return false }

  every generation in 0..=earlier.exchanges.size {
    (earlier.outcome(generation) is none
        or later.outcome(generation) == earlier.outcome(generation))
      and (earlier.wish(generation) is none or later.wish(generation) == earlier.wish(generation))
  }
}

pub fn History.new() -> History { History { exchanges: [], state: :kept } }

pub fn History.generation(self) -> Size { @exchanges.size }

pub fn History.is_refunded(self) -> Bool { @state is :refunded(_) }

// Says whether the pair was still paid for after the order's first `count` settlements.
pub fn History.is_kept_after(self, count: Size) -> Bool {
  not (@state is :refunded(refund) and refund.settlement < count)
}

// Returns none unless that generation has been returned and settled.
pub fn History.outcome(self, generation: Size) -> Outcome? {
  if @exchanges.get(generation) is some(exchange) { return :exchanged(exchange) }
  if generation == @generation() and @state is :refunded(refund) { :refunded(refund) } else { none }
}

// Returns none unless that generation has been handed back.
pub fn History.wish(self, generation: Size) -> Wish? {
  if @exchanges.get(generation) is some(exchange) { return :exchange(exchange.size) }
  if generation > @generation() { return none }
  match @state {
    :kept => none
    :waiting(wish) => wish
    :refunded(refund) => refund.wish
  }
}

// Says whether every outcome belongs to one of the order's settlements.
pub fn History.is_within(self, settlement_count: Size) -> Bool {
  if @state is :refunded(refund) and refund.settlement >= settlement_count { return false }
  @exchanges.all(exchange => exchange.settlement < settlement_count)
}

// Takes back the pair that the customer has now.
pub fn History.hand_back(edit self, wish: Wish) {
  require @state is :kept
  claim @state == :waiting(wish) and @exchanges == old @exchanges

  @state = :waiting(wish)
}

// Gives a waiting pair its outcome. An exchange goes on waiting if the warehouse hasn't answered,
// since it may have reserved the size all the same.
pub fn History.settle(edit self, answer: Answer?, settlement: Size) {
  claim @is_refunded() == ((old self).is_refunded() or earns_refund(old @state, answer))
  claim if old @state is :waiting(:exchange(size)) and answer is some(:reserved(reservation)) {
    @exchanges == old @exchanges + [Exchange { size, reservation, settlement }] and @state is :kept
  } else {
    @exchanges == old @exchanges
  }

  claim is_settled_by(old self, answer, settlement, self)

  :waiting(wish) = @state else return
  if wish is :exchange(size) {
    if (answer else return) is :reserved(reservation) {
      @exchanges.push(Exchange { size, reservation, settlement })
      @state = :kept
      return
    }
  }

  @state = :refunded(Refund { wish, settlement })
}

// A pair is refunded if the customer asked for that, or if the warehouse said that their size is
// gone.
pub spec fn earns_refund(state: State, answer: Answer?) -> Bool {
  state is :waiting(:refund) or (state is :waiting(:exchange(_)) and answer is some(:sold_out))
}

// A pair that can be settled gets just one of the two outcomes, and any other is left alone.
pub spec fn is_settled_by(
  earlier: History,
  answer: Answer?,
  settlement: Int,
  later: History,
) -> Bool {
  if earns_refund(earlier.state, answer) {
    return later.exchanges == earlier.exchanges
      and later.state is :refunded(refund)
      and earlier.state == :waiting(refund.wish)
      and refund.settlement == settlement
  }

  if earlier.state is :waiting(:exchange(size)) and answer is some(:reserved(reservation)) {
    return later.state is :kept
      and later.exchanges.last() is some(exchange)
      and later.exchanges == earlier.exchanges + [exchange]
      and exchange.size == size
      and exchange.reservation == reservation
      and exchange.settlement == settlement
  }

  later == earlier
}
