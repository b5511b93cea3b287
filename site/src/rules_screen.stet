// The site's rules, as everyone reads them.
import ../../share/working_off { visits_per_mark }
import ../../src/account
import ../../src/policy { Handling }
import ../../src/site_rules
import ./handling { HandlingBadge }
import ./shell { Shell }
import ./wording { points_text }

view RulesScreen() at "/rules" in Shell {
  live me = await Server.account.me()
  live rules = await Server.site_rules.current()

  <title>"Site rules"</title>
  <header>
    <h1>"Site rules"</h1>
    if @me.role is :manager { <a class="button" href="/rules/edit">"Edit the rules"</a> }
  </header>
  <div class="columns">
    <section class="card stack">
      <h2>"Faults"</h2>
      <ul class="list faults">
        for fault in @rules.faults {
          <li>
            <div class="name">{fault.name}</div>
            <span class="badge">{points_text(fault.points)}</span>
          </li>
        }
      </ul>
    </section>
    <div class="stack">
      <section class="card stack">
        <h2>"When a driver arrives"</h2>
        <ul class="list bands">
          <Band handling={:normal} from={0} below={@rules.warning_at}/>
          <Band handling={:warning} from={@rules.warning_at} below={@rules.supervised_at}/>
          <Band handling={:supervised} from={@rules.supervised_at} below={none}/>
        </ul>
      </section>
      <WorkingOff/>
    </div>
  </div>
}

view Band(handling: Handling, from: Int, below: Int?) {
  <li>
    <div class="range">{range_text(from, below)}</div>
    <HandlingBadge handling={handling}/>
  </li>
}

fn range_text(from: Int, below: Int?) -> Text {
  end = below else return "{points_text(from)} or more"
  if end - 1 == from { points_text(from) } else { "{from} to {points_text(end - 1)}" }
}

view WorkingOff() {
  <section class="card stack">
    <h2>"Working off a mark"</h2>
    <ul class="plain-words">
      <li>
        "Every {visits_per_mark} clean visits erase your oldest mark. They needn't be in a row."
      </li>
      <li>"Clean visits only count while you have a mark. They can't be saved up."</li>
      <li>
        "If you still have a mark to work off, another for the same fault is a repeat, and costs one point more. That point goes when the repeat is worked off."
      </li>
      <li>"You can contest each mark once. It counts until the site manager decides."</li>
      <li>"The site manager can also cancel a mark that you haven't contested."</li>
      <li>"If a mark is canceled, you stand as if that visit had been clean."</li>
    </ul>
  </section>
}
