// The buttons that act on the whole bench.
import icons { Icon }
import ./new_lot

pub view Toolbar() {
  <div class="tools">
    <button class="primary" on.click={new_lot.open()}><Icon name={icons.plus}/>"Add a lot"</button>
  </div>
}
