import ./parts/scrolling { Scroller }
import ./passages/asking
import ./passages/ending
import ./passages/layers
import ./passages/seawater
import ./passages/stray
import ./passages/wiggles

view Page() {
  <Scroller>
    <header class="opening">
      <hgroup>
        <h1>"One Shell, " <em>"Several Dates"</em></h1>
        <p>
          "Behind a Polynesian beach lies a midden: a mound of shells, bones and ash from meals eaten long ago. Ask the researchers when a meal was eaten, and they answer with a range, or two, or three. Here is why."
        </p>
      </hgroup>
    </header>
    <main>
      <wiggles.Passage/>
      <seawater.Passage/>
      <layers.Passage/>
      <stray.Passage/>
      <asking.Passage/>
      <ending.Passage/>
    </main>
  </Scroller>
}
