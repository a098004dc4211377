// Dating by trial and error: guess a year for each layer, and throw the guess out if it breaks the
// order. A guess lists its years from the top layer down.
import ./periods { Weight }

// Only this many of the guesses that fit are kept to be drawn.
const max_kept = 150

pub type Tally {
  pub readonly tried: Int = 0,
  pub readonly fitting: Int = 0,
  pub readonly kept: List<List<Int>> = [],
}
  // No guess is kept that makes a deeper sample younger.
  claim every guess in @kept {
    every deeper in 0..guess.size {
      every higher in 0..deeper { guess[deeper] <= guess[higher] }
    }
  }

pub fn Tally.new() -> Tally { Tally {} }

pub fn Tally.add(edit self, guess: [Int]) {
  claim @tried == old @tried + 1
  claim if fits(guess) {
    @fitting == old @fitting + 1 and @kept.last() is some(latest) and latest == guess
  } else {
    @fitting == old @fitting and @kept == old @kept
  }

  @tried += 1
  if not fits(guess) { return }
  @fitting += 1
  if @kept.size == max_kept { _ = @kept.remove(0) }
  @kept.push(guess)
}

// Whether this layer's year is later than that of a layer above it.
pub fn is_too_young(guess: [Int], depth: Size) -> Bool {
  require depth < guess.size

  claim never panics
  claim result == any higher in 0..depth { guess[depth] > guess[higher] }

  guess[..depth].any(higher => guess[depth] > higher)
}

pub fn fits(guess: [Int]) -> Bool {
  claim result == every depth in 1..guess.size { guess[depth] <= guess[depth - 1] }

  for depth in 1..guess.size {
    if guess[depth] > guess[depth - 1] { return false }
  }

  true
}

// A guess is thrown out exactly when one of its layers is marked as too young.
pub proof fn marks_agree(guess: [Int]) {
  claim fits(guess) == every depth in 0..guess.size { not is_too_young(guess, depth) }
}

// A raffle in which each year holds as many tickets as it has weight.
pub type Raffle { tickets_up_to: List<Int> }

pub fn Raffle.new(weights: [Weight]) -> Raffle {
  claim result.tickets_up_to.size == weights.size
  claim every year, sold in result.tickets_up_to { sold == weights[..year + 1].sum() }

  var tickets_up_to = List<Int>(), total = 0
  for weight in weights {
    total += weight
    tickets_up_to.push(total)
  }

  Raffle { tickets_up_to }
}

// The tickets go to the years in turn, so a year that's ruled out is never guessed.
pub proof fn raffle_is_fair(weights: [Weight], ticket: Int) {
  require 0 <= ticket < weights.sum()

  spec year = Raffle(weights).year_of(ticket)
  claim Raffle(weights).ticket_count() == weights.sum()
  claim periods.allows(weights, year)
  claim weights[..year].sum() <= ticket < weights[..year + 1].sum()
}

pub fn Raffle.ticket_count(self) -> Int { @tickets_up_to.last() else 0 }

pub fn Raffle.year_of(self, ticket: Int) -> Int {
  @tickets_up_to.partition_point(sold => sold <= ticket)
}
