// The note at the foot of the page, by which any mark can be checked by hand.
pub view Method() {
  <section class="method" aria-labelledby="method">
    <h2 id="method">"How the Marks Are Given"</h2>
    <dl>
      <div>
        <dt>"Aroma"</dt>
        <dd>
          "A note that matches the original earns 10. Each step away loses 2, in either direction, "
          "since the regulars notice too much grapefruit as readily as too little."
        </dd>
      </div>
      <div>
        <dt>"Cost"</dt>
        <dd>
          "A batch at the usual cost earns 5. The other 5 are gained or lost by the difference, as a "
          "share of the dearer cost. So half the cost earns 7.5, and double earns 2.5. "
          "It’s rounded to the nearest tenth, and from halfway toward 5."
        </dd>
      </div>
      <div>
        <dt>"Supply"</dt>
        <dd>
          "Covering all the batches you want earns 10, and fewer earn their share, rounded down. "
          "A lot that can’t cover one batch never wins, whatever its total."
        </dd>
      </div>
      <div>
        <dt>"A blend"</dt>
        <dd>
          "Its alpha acid and scores are its lots’, averaged by the shares. Each lot’s amount is "
          "rounded up to the gram and priced. Then it’s marked, and competes, as a lot does."
        </dd>
      </div>
      <div>
        <dt>"The smallest change"</dt>
        <dd>
          "It’s the fewest notches, counted over all six weights, that would put another lot ahead "
          "of the winner. Drawing level isn’t enough."
        </dd>
      </div>
    </dl>
  </section>
}
