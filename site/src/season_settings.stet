// The manager's list of seasons.
import editing { Draft }
import ../../share/minutes { Span, forever }
import ../../src/seasons { Season }
import ./forms { Field, FormButtons, FormDialog }
import ./now

pub view SeasonSettings(all_seasons: List<Season>) {
  var is_starting = false

  <section>
    <header>
      <hgroup><h2>"Seasons"</h2><p>"A job counts in the season in which it's finished."</p></hgroup>
      <button on.click={@is_starting = true}>"Start a new season"</button>
    </header>
    <ul class="list seasons">
      for season in all_seasons key season.span.from { <SeasonRow season={season}/> }
    </ul>
    if @is_starting { <NewSeasonDialog on.close={@is_starting = false}/> }
  </section>
}

view SeasonRow(season: Season) {
  var is_renaming = false

  <li>
    <div>
      <a href="/wall?season={season.span.from}">{season.name}</a><small>{dates(season.span)}</small>
    </div>
    <button aria-label="Rename {season.name}" on.click={@is_renaming = true}>"Rename"</button>
    if @is_renaming {
      <RenameDialog season={season} on.close={@is_renaming = false}/>
    }
  </li>
}

fn dates(span: Span) -> Text {
  match (span.from == 0, span.to == forever) {
    (true, true) => "Since the beginning"
    (true, false) => "Until {now.describe(span.to)}"
    (false, true) => "Since {now.describe(span.from)}"
    (false, false) => now.describe_span(span)
  }
}

view NewSeasonDialog(on.close) {
  <FormDialog title="New season" on.close={on.close()}>
    <form
      on.submit={
        await Server.seasons.begin(form)
        on.close()
      }
    >
      <p class="muted">
        "The ranking starts afresh, and this can't be undone. Clocks keep running, and past seasons can still be replayed."
      </p>
      <Field label="Name" name="name" placeholder="Summer rush" required autocomplete="off"/>
      <FormButtons submit="Start it now" on.cancel={on.close()}/>
    </form>
  </FormDialog>
}

view RenameDialog(season: Season, on.close) {
  var draft = Draft.of(season.name)

  <FormDialog title="Rename the season" on.close={on.close()}>
    <form
      edits={edit @draft}
      key={season.span.from}
      on.submit={
        await Server.seasons.rename(season.span.from, form)
        on.close()
      }
    >
      <Field label="Name" value={edit @draft} required/>
      <FormButtons submit="Save the name" on.cancel={on.close()}/>
    </form>
  </FormDialog>
}
