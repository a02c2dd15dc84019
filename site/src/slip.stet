// The verdict, on a slip of paper that stays in sight as the book scrolls.
import ./finishing { finish_the_entry }
import ./state

pub view Slip() {
  <section class="slip" aria-label="The verdict">
    <div role="status">
      <p class="headline">{state.outcome.headline}</p>
      if state.outcome.caveat is some(caveat) { <p class="caveat">{caveat}</p> }
      <p class="sentence">{state.outcome.sentence}</p>
    </div>
    if state.outcome.suggestion is some(changed) {
      // It only follows a suggestion that was there to be read, so it ignores the second half of a
      // double click. finishing.stet says why it refuses the focus until it's let go.
      <button
        id="try-it"
        class="primary"
        on.mousedown.prevent={}
        on.click={
          as_read = copy changed
          await finish_the_entry("try-it")
          if event.click_count <= 1 { state.set_weights(as_read) }
        }
      >
        "Try it"
      </button>
    }
  </section>
}
