// Canceling a mark without a contest, and what's then shown of that.
import calls { Seen }
import locale
import widgets/dialog
import widgets/toasts
import ../../src/cancellations { ChosenMark }
import ../../src/records { ManagersNote, Record, ShownMark }
import ./contest_views { Said }
import ./standing_views { SmallStanding }

// `mark` is as it was when it was chosen, and doesn't follow the record. So if a clerk replaces it
// meanwhile, the server refuses, and the manager is told.
pub view CancelDialog(record: Record, mark: ShownMark, on.close) {
  live preview = Server.cancellations.preview(record.driver_id, mark.visit)
  live chosen = ChosenMark {
    driver_id: record.driver_id,
    visit: mark.visit,
    at: mark.at,
    fault: mark.fault,
    set_aside: mark.set_aside.size,
  }

  <dialog.Dialog aria-label="Cancel a mark" on.close={on.close()}>
    <form
      key={mark.at}
      on.submit={
        // allow(unchecked-edit): no refresh changes `mark`.
        await Server.cancellations.cancel(Seen.of(@chosen), form)
        toasts.show("The mark has been canceled.", kind: :success)
        await on.close()
      }
    >
      <hgroup>
        <h2>"Cancel “{mark.fault}”"</h2>
        <p>"{record.details.name} · Visit {mark.visit} · {locale.date_time(mark.at)}"</p>
      </hgroup>
      <div class="outcomes">
        <SmallStanding label="Now" summary={record.summary}/>
        if @preview is some(some(summary)) {
          <SmallStanding label="If canceled" summary={summary}/>
        }
      </div>
      if @preview.failure is some(error) { <p class="alert danger">{error.message}</p> }
      <label>
        "Why is it being canceled?"
        <textarea name="reason" rows="3" required autofocus></textarea>
      </label>
      <p class="muted">
        "This is final. The driver and the managers read your reason, and the clerks don't."
      </p>
      <footer>
        <button type="button" on.click={on.close()}>"Go back"</button>
        <button class="primary" disabled={@preview is none}>"Cancel the mark"</button>
      </footer>
    </form>
  </dialog.Dialog>
}

// A clerk isn't sent the `cancellation`.
pub view CancellationThread(cancellation: ManagersNote?) {
  <div class="thread">
    if cancellation is some(said) {
      <p class="status success">"Canceled without a contest"</p>
      <Said who={said.manager} at={said.at} text={said.text}/>
    } else {
      <p class="status success">"Canceled"</p>
    }
  </div>
}
