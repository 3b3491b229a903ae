import test_tabs { css }
import server/scenarios
import ./account { signed_in }
import ./main { play }
import ./referee
import ./vacancies { Details }

test "every story could really have happened" {
  history = stories[each(0..stories.size)].history(["a", "b", "c", "d"], 30_000_000)
  var ledger = Ledger { moved_out: history.moved_out, jobs: history.jobs }
  var latest = history.moved_out
  for entry in history.entries {
    expect referee.refusal(ledger, entry) is none and entry.at >= latest
    ledger.apply(entry)
    latest = entry.at
  }
}

test "clearing the sample leaves the real apartments" with scenarios, test_tabs {
  play(() => {
    manager = signed_in("manager")
    tab = manager.open_tab("/")
    tab.click("Load a sample month")
    expect tab.count(css(".apartments li")) == 5 and tab.texts(css(".held h3")) == ["Cedar 5A"]
    expect manager.send(Server.sample.load()) fails e and e.message.contains("before the first")

    _ = manager.send(Server.vacancies.open(Details { unit: "Maple 1", rent: 900 }, Clock.now(), []))
    tab.click("Clear the sample")
    tab.click("Clear it")
    expect manager.send(Server.vacancies.list()).map(it => it.unit) == ["Maple 1"]
    expect not tab.is_visible("Clear the sample")
  })
}
