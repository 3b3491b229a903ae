// The line of news at the top of the wall.
import ./history_list { headline }
import ./holders { Roster }
import ./snapshot { Snapshot }

// The last thing to have happened in any of these apartments.
pub view LatestNews(apartments: List<Snapshot>, roster: Roster) {
  shown = apartments.max_by(it => it.news?.at else it.ledger.moved_out) else return
  news = shown.news.map(entry => headline(entry, roster)) else "The tenant moved out"

  <span class="news">"{shown.unit}: {news}"</span>
}
