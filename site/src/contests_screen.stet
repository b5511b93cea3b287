// Where a manager decides the contests.
import calls { Seen }
import locale
import widgets/dialog
import widgets/relative_time { RelativeTime }
import widgets/toasts
import ../../src/contest_queue { Case, DecidedCase }
import ../../src/contests
import ../../src/rows { Note, Verdict }
import ./contest_views { Said }
import ./shell { Shell }
import ./standing_views { SmallStanding }
import ./wording { cost_text }

view ContestsScreen() at "/contests" in Shell {
  live queue = await Server.contest_queue.get()

  <title>"Contests"</title>
  <h1>"Contests"</h1>
  <div class="two-columns uneven">
    <section class="stack" tabindex="-1">
      <h2>"Waiting for a decision"</h2>
      if @queue.waiting.is_empty() { <p class="empty">"Nothing is waiting."</p> }
      for case in @queue.waiting key (case.driver_id, case.mark.visit, case.contest.earlier) {
        <CaseCard case={case}/>
      }
    </section>
    <section class="stack decided">
      <h2>"Latest decisions"</h2>
      if @queue.decided.is_empty() { <p class="empty">"None yet."</p> }
      <ul class="list">
        for case in @queue.decided key (case.driver_id, case.visit) { <DecidedRow case={case}/> }
      </ul>
    </section>
  </div>
}

view CaseCard(case: Case) {
  live mark = case.mark

  <article class="card mark case">
    <header>
      <hgroup>
        <h3><a href="/drivers/{case.driver_id}">{case.driver.name}</a>": {@mark.fault}"</h3>
        <p>"{case.driver.haulier} · Visit {@mark.visit} · {locale.date_time(@mark.at)}"</p>
      </hgroup>
      <span class="badge worth">{cost_text(@mark.cost)}</span>
    </header>
    note = if @mark.note.is_blank() { "No note was left." } else { @mark.note }
    <Said who="Marked by {case.clerk}" at={@mark.at} text={note}/>
    if @mark.contest is some(contest) and contest.words is some(words) {
      <Said who={case.driver.name} at={contest.at} text={words.reason}/>
    }
    if @mark.fate is :worked_off(_) {
      <p class="fate">
        "This mark has been worked off, so canceling it can only help with later ones."
      </p>
    }
    <div class="outcomes">
      <SmallStanding label="If upheld" summary={case.if_upheld}/>
      <SmallStanding label="If canceled" summary={case.if_canceled}/>
    </div>
    if case.may_decide {
      <DecisionForm case={case}/>
    } else {
      <p class="alert">"This is your own contest, so another manager has to decide it."</p>
    }
  </article>
}

view DecisionForm(case: Case) {
  live which = "{case.driver.name}'s mark from visit {case.mark.visit}"

  fn decide(verdict: Verdict, reply: Note) {
    verb = if verdict is :upheld { "Uphold" } else { "Cancel" }
    detail = "The decision is final, and the mark can't be contested again."
    if await dialog.confirm(
      "{verb} {@which}?",
      detail: detail,
      accept: "{verb} it",
      decline: "Go back",
    ) {
      // allow(unchecked-edit): a card is keyed by its contest, so no refresh changes that.
      await Server.contests.decide(Seen.of(case.contest), verdict, reply)
      toasts.show("The mark has been {verdict.name}.", kind: :success)
    }
  }

  <form on.submit={await decide(form)}>
    <label>
      "Your reply to the driver"
      <textarea
        name="reply"
        rows="2"
        aria-label="Reply about {@which}"
        placeholder="Needed if you uphold the mark"
      ></textarea>
    </label>
    <div class="outcomes">
      <button name="verdict" value="upheld" aria-label="Uphold {@which}">"Uphold the mark"</button>
      <button name="verdict" value="canceled" aria-label="Cancel {@which}">
        "Cancel the mark"
      </button>
    </div>
  </form>
}

view DecidedRow(case: DecidedCase) {
  <li>
    <div>
      <a href="/drivers/{case.driver_id}">{case.driver}</a>
      <small>"{case.fault} · " <RelativeTime at={case.at} is_past={true}/></small>
    </div>
    match case.verdict {
      :upheld => <span class="status danger">"Upheld"</span>
      :canceled if case.was_contested => <span class="status success">"Canceled"</span>
      :canceled => <span class="status success">"Canceled without a contest"</span>
    }
  </li>
}
