// Contesting a mark, and what has come of that.
import calls
import locale
import widgets/dialog
import widgets/toasts
import ../../src/contests { SeenMark }
import ../../src/records { ShownContest, ShownMark }

pub view ContestButton(mark: ShownMark) {
  live shown = SeenMark { visit: mark.visit, at: mark.at, fault: mark.fault }
  live decision = calls.deciding_on(@shown)
  var is_open = false

  <button
    class="small"
    aria-label="Contest the mark from visit {mark.visit}"
    on.click={@is_open = true}
  >
    "Contest this mark"
  </button>
  if @is_open {
    <dialog.Dialog aria-label="Contest a mark" on.close={@is_open = false}>
      <form
        on.submit={
          await Server.contests.raise(@decision.seen, form)
          toasts.show("Your contest has gone to the site manager.", kind: :success)
        }
      >
        <hgroup>
          <h2>"Contest “{mark.fault}”"</h2>
          <p>{locale.date_time(mark.at)}</p>
        </hgroup>
        <label>
          "Why is it wrong?"
          <textarea name="reason" rows="5" required autofocus></textarea>
        </label>
        <p class="muted">
          "You can do this only once, so say all that matters. The site manager reads it, and the clerks don't."
        </p>
        <footer>
          <button type="button" on.click={@is_open = false}>"Not now"</button>
          <button class="primary">"Send contest"</button>
        </footer>
      </form>
    </dialog.Dialog>
  }
}

pub view ContestThread(contest: ShownContest, is_own: Bool) {
  <div class="thread">
    match contest.verdict {
      none => <p class="status warning">"Contested, and waiting for the manager"</p>
      some(:upheld) => <p class="status danger">"Contested, and upheld"</p>
      some(:canceled) => <p class="status success">"Contested, and canceled"</p>
    }
    <ContestWords contest={contest} is_own={is_own}/>
    if contest.words?.stranger is some(stranger) {
      <p class="fate">
        "This came from someone else's sign-in, which {stranger.manager} removed on {locale.moment_date(stranger.at)}."
      </p>
    }
  </div>
}

pub view SetAsideThread(contest: ShownContest) {
  stranger = contest.words?.stranger else return

  <div class="thread set-aside">
    <p class="status">
      if contest.verdict is none {
        "Someone else's contest"
      } else {
        "Someone else's contest, which was upheld"
      }
    </p>
    <ContestWords contest={contest} is_own={false}/>
    <p class="fate">"Set aside by {stranger.manager} on {locale.date_time(stranger.at)}"</p>
  </div>
}

view ContestWords(contest: ShownContest, is_own: Bool) {
  words = contest.words else return
  author = words.stranger?.email else (if is_own { "You" } else { "Driver" })

  <Said who={author} at={contest.at} text={words.reason}/>
  if words.reply is some(reply) and not reply.text.is_blank() {
    <Said who={reply.manager} at={reply.at} text={reply.text}/>
  }
}

pub view Said(who: Str, at: Moment, text: Str) {
  <blockquote class="said">
    <small>"{who} · {locale.moment_date(at)}"</small>
    <p class="written">{text}</p>
  </blockquote>
}
