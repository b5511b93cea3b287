// A record's sign-in turns out to have been someone else's.
import server/scenarios { TestClient, kill, move_clock, start }
import ./account { as_manager }
import ./contest_queue
import ./contests { contest, contesting, rule_on }
import ./drivers { add_driver }
import ./main { play }
import ./people { invited, new_clerk }
import ./records
import ./rows { Verdict }
import ./scale { rate }
import ./sign_ins { new_sign_in, removal }

with scenarios

pub fn remove_stranger(manager: TestClient, driver_id: Str) {
  manager.send(removal(manager, driver_id))
}

// Dan has 7 points. A stranger has contested both of his marks, and the first has been upheld.
fn contested_by_stranger(manager: TestClient, clerk: TestClient) -> Text {
  id = add_driver(clerk, "Dan")
  rate(clerk, id, "34..")
  stranger = new_sign_in(clerk, id, "stranger")
  contest(stranger, 1, "Forged first.")
  contest(stranger, 2, "Forged second.")
  rule_on(manager, id, 1, :upheld)
  id
}

test "a driver gets back the contests that someone else used, and isn't shown their words" {
  play(() => {
    (manager, cy) = (as_manager(), new_clerk("cy"))
    id = contested_by_stranger(manager, cy)
    remove_stranger(manager, id)

    dan = new_sign_in(cy, id, "dan")
    contest(dan, 1)
    expect not dan.post_call(Server.records.mine()).contains("Forged")
    contest(dan, 2)
    expect contest(dan, each(1, 2)) fails e and e.message.contains("only once")
  })
}

// ## A record that passes from one sign-in to another

type Visit = Int where 1 <= it <= 3
type Account = ann | bo

// What happens to a mark while one sign-in has the record.
type Step = contest(Visit) | decide(Visit, Verdict) | clock_goes_back | restart

// One account's time on the record. The same account may be linked again later.
data Spell { account: Account, is_drivers: Bool, steps: List<Step> }

// A contest that still stands. `spell` is the place of the one that raised it.
data Raised { spell: Int, verdict: Verdict? = none }

test "whoever has held a record, its driver loses no contest to them and reads none of their words" (
  spells: List<Spell>,
) {
  set_time_limit(5m)
  pass_record_through(spells[..min(spells.size, 4)])
}

test "a sign-in that was the driver's and then someone else's only loses its later contests" {
  pass_record_through([
    Spell { account: :ann, is_drivers: true, steps: [:contest(1)] },
    Spell {
      account: :ann,
      is_drivers: false,
      steps: [:clock_goes_back, :contest(2), :contest(3), :decide(1, :upheld), :restart],
    },
    Spell { account: :bo, is_drivers: false, steps: [:contest(2), :decide(2, :canceled)] },
  ])
}

fn pass_record_through(spells: [Spell]) {
  play(() => {
    manager = as_manager()
    holders = Account.all.map(account => invited(account.name, :driver).0)
    id = add_driver(manager, "Dan")
    rate(manager, id, "342")
    var standing = Map<Int, Raised>()
    for place, spell in spells {
      manager.send(Server.sign_ins.give(id, "{spell.account.name}@example.com"))
      for step in spell.steps[..min(spell.steps.size, 6)] {
        take_step(manager, holders[Int(spell.account)], id, place, step, edit standing)
      }

      before = manager.send(Server.records.get(id)).summary
      if spell.is_drivers {
        manager.send(removal(manager, id))
      } else {
        remove_stranger(manager, id)
        standing.retain((_, raised) => raised.spell != place or raised.verdict is some(:canceled))
      }

      expect manager.send(Server.records.get(id)).summary == before
      expect manager.send(Server.contest_queue.waiting_count())
        == standing.count((_, raised) => raised.verdict is none)
    }

    dan = new_sign_in(manager, id, "dan")
    for mark in dan.send(Server.records.get(id)).marks {
      raised = standing.get(mark.visit)
      is_his = raised is some(it) and spells[it.spell].is_drivers
      expect mark.contest?.verdict == raised?.verdict
      expect (mark.contest?.words is not none) == is_his
      expect (dan.post_call(contesting(dan, mark.visit, "Mine.")).status() == 200)
        == (raised is none)
    }
  })
}

fn take_step(
  manager: TestClient,
  holder: TestClient,
  driver_id: Str,
  spell: Int,
  step: Step,
  edit standing: Map<Int, Raised>,
) {
  match step {
    :contest(visit) => if not standing.has(visit) {
      contest(holder, visit)
      standing[visit] = Raised { spell }
    }
    :decide(visit, verdict) => if edit standing.get(visit) is some(raised)
        and raised.verdict is none {
      rule_on(manager, driver_id, visit, verdict)
      raised.verdict = verdict
    }
    :clock_goes_back => move_clock(-1h)
    :restart => {
      kill()
      start([])
    }
  }
}
