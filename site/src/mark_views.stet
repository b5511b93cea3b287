// A driver's marks, and how far each is from being erased.
import icons { Icon }
import locale
import ../../share/working_off { visits_per_mark }
import ../../src/records { Progress, Record, ShownMark }
import ./cancel_views { CancellationThread }
import ./contest_views { ContestButton, ContestThread, SetAsideThread }
import ./wording { cost_text, more_visits }

// With `may_cancel`, each mark that's open to it has a button, which sends `on.cancel_mark`.
pub view RemainingMarks(record: Record, may_cancel: Bool = false, on.cancel_mark: ShownMark) {
  live remaining = record.marks.filter(mark => mark.fate is :remaining(_))

  <section class="stack remaining">
    <h2>"Marks to work off"</h2>
    if @remaining.is_empty() { <p class="empty">"None. The record is clear."</p> }
    for mark in @remaining {
      <MarkCard
        mark={mark}
        is_own={record.is_own}
        may_cancel={may_cancel}
        on.cancel_mark={on.cancel_mark(mark)}
      />
    }
  </section>
}

const first_past_marks = 3

pub view PastMarks(record: Record, may_cancel: Bool, on.cancel_mark: ShownMark) {
  var shows_all = false
  live past = record.marks.filter(mark => mark.fate is not :remaining(_)).reversed()

  if not @past.is_empty() {
    <section class="stack past">
      <h2>"Past marks"</h2>
      for i, mark in @past if @shows_all or i < first_past_marks {
        <MarkCard
          mark={mark}
          is_own={record.is_own}
          may_cancel={may_cancel}
          on.cancel_mark={on.cancel_mark(mark)}
        />
      }
      if not @shows_all and @past.size > first_past_marks {
        <button on.click={@shows_all = true}>"Show all {@past.size} past marks"</button>
      }
    </section>
  }
}

view MarkCard(mark: ShownMark, is_own: Bool, may_cancel: Bool, on.cancel_mark) {
  <article class="card mark" class.canceled={mark.fate is :canceled} tabindex="-1">
    <MarkHeading mark={mark}/>
    match mark.fate {
      :remaining(progress) => <ProgressLine progress={progress}/>
      :canceled => <p class="fate">"This now counts as a clean visit."</p>
      :worked_off(at) => <p class="fate">"Worked off on {locale.moment_date(at)}"</p>
    }
    for i, contest in mark.set_aside key i { <SetAsideThread contest={contest}/> }
    if mark.contest is some(contest) {
      <ContestThread contest={contest} is_own={is_own}/>
    } else if mark.fate is :canceled {
      <CancellationThread cancellation={mark.cancellation}/>
    } else if is_own {
      <ContestButton mark={mark}/>
    } else if may_cancel {
      <button
        class="small"
        aria-label="Cancel the mark from visit {mark.visit}"
        on.click={on.cancel_mark()}
      >
        "Cancel this mark"
      </button>
    }
  </article>
}

view MarkHeading(mark: ShownMark) {
  <header>
    <hgroup>
      <h3>{mark.fault}</h3>
      <p>"Visit {mark.visit} · {locale.date_time(mark.at)}"</p>
    </hgroup>
    <span class="badge worth">{cost_text(mark.cost)}</span>
  </header>
  if not mark.note.is_empty() { <p class="written">{mark.note}</p> }
}

view ProgressLine(progress: Progress) {
  <div class="progress">
    <span class="pips" role="img" aria-label="{progress.done} of {visits_per_mark} clean visits">
      for pip in 0..visits_per_mark {
        <span class.done={pip < progress.done}><Icon name={icons.check}/></span>
      }
    </span>
    <p class="fate">"Gone after {more_visits(progress.needed)}"</p>
  </div>
}
