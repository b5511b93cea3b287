// Canceling a mark without a contest, and what's then shown of that.
import ../../src/records { Reply }
import ./contest_views { Said }

// A clerk isn't sent the `cancellation`.
pub view CancellationThread(cancellation: Reply?) {
  <div class="thread">
    if cancellation is some(said) {
      <p class="status success">"Canceled without a contest"</p>
      <Said who={said.manager} at={said.at} text={said.text}/>
    } else {
      <p class="status success">"Canceled"</p>
    }
  </div>
}
