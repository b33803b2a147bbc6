// What has become of one pair on an order, and of the pairs that replaced it.
//
// The pair that was bought is generation 0, and each exchange hands out the next generation. So an
// exchanged pair can't come back again, but its replacement can.
import json { Json }
import ./orders { ShoeSize }

// What the customer asks for when they hand a pair back.
pub type Wish = refund | exchange(ShoeSize)

// What the warehouse says about an exchange.
pub type Answer = reserved(reservation: Text) | sold_out | no_such_size

// `settlement` is the position of the settlement that made it, among the order's.
pub data Exchange { size: ShoeSize, reservation: Text, settlement: Size }
pub data Refund { wish: Wish, settlement: Size }

// A size that was asked for. `corrections` counts those that were turned down before it.
pub data Attempt { size: ShoeSize, corrections: Size }

// A corrected size has a case of its own, so that an older build can't read it. That build would
// drop a new field, and the size would then be asked for under the first size's key.
pub type State =
  | kept
  | waiting(Wish)         // for a refund, or for the first size that was asked for
  | turned_down(Attempt)  // there's no such size, so the pair has to be scanned again
  | corrected(Attempt)    // waiting for a later size
  | refunded(Refund)

// Returns the size that the warehouse has yet to answer for.
pub fn State.unanswered(self) -> Attempt? {
  match self {
    :waiting(:exchange(size)) => Attempt { size, corrections: 0 }
    :corrected(attempt) => attempt
    :kept | :waiting(:refund) | :turned_down(_) | :refunded(_) => none
  }
}

pub type Outcome = exchanged(Exchange) | refunded(Refund)

// Each earlier generation has an exchange, and `state` is about the latest.
pub type History { pub readonly exchanges: List<Exchange>, pub readonly state: State }
  claim every method { follows(old self, self) }

pub History is Json

// A returned pair has one outcome, which stands for good. So does its wish, which the warehouse may
// already have acted on, until the warehouse has turned that down. This is about one run, which
// never hears that answer and then takes a new scan.
pub spec fn follows(earlier: History, later: History) -> Bool {
  // These two read the fields, so that a slip in `outcome` or `wish` can't hide a second outcome.
  if not earlier.exchanges.is_prefix_of(later.exchanges) { return false }
  if earlier.state is :refunded(_) and later != earlier { return false }

  if later.exchanges.size == earlier.exchanges.size
      and not tries_in_turn(earlier.state, later.state) {
    return false
  }

  every generation in 0..=earlier.exchanges.size {
    (earlier.outcome(generation) is none
        or later.outcome(generation) == earlier.outcome(generation))
      and (earlier.wish(generation) is none
        or earlier.is_turned_down(generation)
        or later.wish(generation) == earlier.wish(generation))
  }
}

// A pair tries one size at a time, and never goes back to an attempt that was turned down.
pub spec fn tries_in_turn(earlier: State, later: State) -> Bool {
  if later == earlier or later is :refunded(_) { return true }
  if earlier.unanswered() is some(attempt) { return later == :turned_down(attempt) }
  :turned_down(last) = earlier else return true
  match later {
    :corrected(next) | :turned_down(next) => next.corrections > last.corrections
    else => later is :waiting(:refund)
  }
}

pub fn History.new() -> History { History { exchanges: [], state: :kept } }

pub fn History.generation(self) -> Size { @exchanges.size }

pub fn History.is_refunded(self) -> Bool { @state is :refunded(_) }

pub fn History.is_turned_down(self, generation: Size) -> Bool {
  generation == @generation() and @state is :turned_down(_)
}

// Says whether the pair was still paid for after the order's first `count` settlements.
pub fn History.is_kept_after(self, count: Size) -> Bool {
  not (@state is :refunded(refund) and refund.settlement < count)
}

// Returns none unless that generation has been returned and settled.
pub fn History.outcome(self, generation: Size) -> Outcome? {
  if @exchanges.get(generation) is some(exchange) { return :exchanged(exchange) }
  if generation == @generation() and @state is :refunded(refund) { :refunded(refund) } else { none }
}

// Returns what was last asked for, or none unless that generation has been handed back.
pub fn History.wish(self, generation: Size) -> Wish? {
  if @exchanges.get(generation) is some(exchange) { return :exchange(exchange.size) }
  if generation > @generation() { return none }
  match @state {
    :kept => none
    :waiting(wish) => wish
    :turned_down(attempt) | :corrected(attempt) => :exchange(attempt.size)
    :refunded(refund) => refund.wish
  }
}

// Says whether every outcome belongs to one of the order's settlements.
pub fn History.is_within(self, settlement_count: Size) -> Bool {
  if @state is :refunded(refund) and refund.settlement >= settlement_count { return false }
  @exchanges.all(exchange => exchange.settlement < settlement_count)
}

// Takes back the pair that the customer has now, or takes a new wish for one whose size was turned
// down.
pub fn History.hand_back(edit self, wish: Wish) {
  require @state is :kept | :turned_down(_)
  claim is_handed_back(old self, wish, self)

  @state = if @state is :turned_down(last) and wish is :exchange(size) {
    :corrected(Attempt { size, corrections: last.corrections + 1 })
  } else {
    :waiting(wish)
  }
}

// Only a pair that nothing is being done for can start to wait, and it waits for what was asked.
pub spec fn is_handed_back(earlier: History, wish: Wish, later: History) -> Bool {
  later.exchanges == earlier.exchanges and match (earlier.state, wish) {
    (:kept, _) | (:turned_down(_), :refund) => later.state == :waiting(wish)
    (:turned_down(last), :exchange(size)) => later.state is :corrected(next)
      and next.size == size
      and next.corrections == last.corrections + 1
    else => false
  }
}

// Gives a waiting pair its outcome. An exchange goes on waiting if the warehouse hasn't answered,
// since it may have reserved the size all the same. A size that doesn't exist gives no outcome.
pub fn History.settle(edit self, answer: Answer?, settlement: Size) {
  claim @is_refunded() == ((old self).is_refunded() or earns_refund(old @state, answer))
  claim if (old @state).unanswered() is some(attempt) and answer is some(:reserved(reservation)) {
    @exchanges == old @exchanges + [Exchange { size: attempt.size, reservation, settlement }]
      and @state is :kept
  } else {
    @exchanges == old @exchanges
  }

  claim is_settled_by(old self, answer, settlement, self)

  if @state is :waiting(:refund) {
    @state = :refunded(Refund { wish: :refund, settlement })
    return
  }

  attempt = @state.unanswered() else return
  match answer else return {
    :reserved(reservation) => {
      @exchanges.push(Exchange { size: attempt.size, reservation, settlement })
      @state = :kept
    }
    :sold_out => @state = :refunded(Refund { wish: :exchange(attempt.size), settlement })
    :no_such_size => @state = :turned_down(attempt)
  }
}

// A pair is refunded if the customer asked for that, or if the warehouse said that their size is
// gone.
pub spec fn earns_refund(state: State, answer: Answer?) -> Bool {
  state is :waiting(:refund) or (state.unanswered() is not none and answer is some(:sold_out))
}

// A pair that can be settled gets just one of the two outcomes. One whose size doesn't exist is
// turned down, and any other is left alone.
pub spec fn is_settled_by(
  earlier: History,
  answer: Answer?,
  settlement: Int,
  later: History,
) -> Bool {
  if earns_refund(earlier.state, answer) {
    return later.exchanges == earlier.exchanges
      and later.state is :refunded(refund)
      and earlier.wish(earlier.exchanges.size) == refund.wish
      and refund.settlement == settlement
  }

  if earlier.state.unanswered() is some(attempt) and answer is some(:no_such_size) {
    return later.exchanges == earlier.exchanges and later.state == :turned_down(attempt)
  }

  if earlier.state.unanswered() is some(attempt) and answer is some(:reserved(reservation)) {
    return later.state is :kept
      and later.exchanges.last() is some(exchange)
      and later.exchanges == earlier.exchanges + [exchange]
      and exchange.size == attempt.size
      and exchange.reservation == reservation
      and exchange.settlement == settlement
  }

  later == earlier
}
