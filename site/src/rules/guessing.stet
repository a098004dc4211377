// Dating by trial and error: guess a year for each layer, and throw the guess out if it breaks the
// order. A guess lists its years from the top layer down.
import ./periods { Weight }

// Only this many of the guesses that fit are kept to be drawn.
const max_kept = 150

pub type Tally {
  pub readonly tried: Int = 0,
  pub readonly fitting: Int = 0,
  pub readonly kept: List<List<Int>> = [],
}
  // No guess is kept that makes a deeper sample younger.
  claim every guess in @kept {
    every deeper in 0..guess.size {
      every higher in 0..deeper { guess[deeper] <= guess[higher] }
    }
  }

pub fn Tally.new() -> Tally { Tally {} }

pub fn Tally.add(edit self, guess: [Int]) {
  @tried += 1
  if not fits(guess) { return }
  @fitting += 1
  if @kept.size == max_kept { _ = @kept.remove(0) }
  @kept.push(guess)
}

// Whether this layer's year is later than that of a layer above it.
pub fn is_too_young(guess: [Int], depth: Size) -> Bool {
  guess[..depth].any(higher => guess[depth] > higher)
}

pub fn fits(guess: [Int]) -> Bool {
  claim result == every depth in 1..guess.size { guess[depth] <= guess[depth - 1] }

  for depth in 1..guess.size {
    if guess[depth] > guess[depth - 1] { return false }
  }

  true
}

// A raffle in which each year holds as many tickets as it has weight.
pub type Raffle { tickets_up_to: List<Int> }

pub fn Raffle.new(weights: [Weight]) -> Raffle {
  var tickets_up_to = List<Int>(), total = 0
  for weight in weights {
    total += weight
    tickets_up_to.push(total)
  }

  Raffle { tickets_up_to }
}

pub fn Raffle.ticket_count(self) -> Int { @tickets_up_to.last() else 0 }

pub fn Raffle.year_of(self, ticket: Int) -> Int {
  @tickets_up_to.partition_point(sold => sold <= ticket)
}
