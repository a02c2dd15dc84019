// The verdict, on a slip of paper that stays in sight as the book scrolls.
import ./state

pub view Slip() {
  <section class="slip" aria-label="The verdict">
    <div role="status">
      <p class="headline">{state.outcome.headline}</p>
      <p class="sentence">{state.outcome.sentence}</p>
    </div>
    if state.outcome.suggestion is some(changed) {
      // The second half of a double click would follow the next suggestion, which nobody has read.
      <button class="primary" on.click={if event.click_count <= 1 { state.set_weights(changed) }}>
        "Try it"
      </button>
    }
  </section>
}
