// A game in the third passage, which shows why the order trims the years.
import icons { Icon }
import ../parts/layer
import ../rules/guessing { Raffle, Tally }
import ../rules/midden

// A thousand guesses are made in rounds, so that the reader sees the dots gather.
const rounds = 25
const guesses_per_round = 40

live raffles = midden.trench().map(find => Raffle(find.alone().weights))

var tally = Tally()

// This is only set by a single guess, since a thousand would flicker.
var latest: List<Int>? = none

fn draw_guess() -> List<Int> {
  @raffles.map(raffle => raffle.year_of(Random.below(raffle.ticket_count())))
}

fn guess_once() {
  guess = draw_guess()
  @tally.add(guess)
  @latest = guess
}

action guess_many() {
  queue if running

  @latest = none
  for _ in 0..rounds {
    for _ in 0..guesses_per_round { @tally.add(draw_guess()) }
    await sleep(40ms)
  }
}

fn clear() {
  guess_many.stop()
  @tally = Tally()
  @latest = none
}

pub view Controls() {
  <div class="guesses">
    <p>
      "Why does it work? Guess a year from each sample’s hills, and throw out any guess that breaks the order."
    </p>
    <div class="choices">
      <button on.click={guess_once()}><Icon name={icons.dices}/>"Guess once"</button>
      <button on.click={guess_many()}>"Guess 1,000 times"</button>
      <button class="ghost" disabled={@tally.tried == 0} on.click={clear()}>"Clear"</button>
    </div>
    <p class="tally" role="status" aria-busy={guess_many.running}>
      if @latest is some(guess) {
        <b>
          if guessing.fits(guess) {
            "That one fits! "
          } else {
            "Thrown out: something deeper came out younger. "
          }
        </b>
      }
      if @tally.tried > 0 {
        "{@tally.fitting.with_commas()} of {@tally.tried.with_commas()} fit so far."
      }
      if @tally.fitting > 0 { " Dots mark the latest of them." }
    </p>
  </div>
}

// The guesses that fit, as dots on one layer's strip, and a pin for the latest guess.
pub view Marks(depth: Size) {
  for i, guess in @tally.kept key i {
    // The dots' heights only keep them apart.
    <i
      class="dot"
      style.left="{layer.years.percent(guess[depth])}%"
      style.bottom="{16 + i * 17 % 45}%"
    ></i>
  }
  if @latest is some(guess) {
    is_too_young = guessing.is_too_young(guess, depth)
    <span
      class="pin"
      class.too-young={is_too_young}
      style.left="{layer.years.percent(guess[depth])}%"
    >
      // The nearer the pin is to an edge, the more of its label is on the other side.
      <b style.translate="{-layer.years.percent(guess[depth])}%">
        if is_too_young { "{guess[depth]}: too young" } else { "{guess[depth]}" }
      </b>
    </span>
  }
}
