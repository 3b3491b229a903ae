// The manager's first steps.
import widgets/dialog
import ../../src/sample

pub view Welcome() {
  live status = Server.sample.status()

  match @status {
    some(:on_offer) => <FirstSteps/>
    some(:loaded) => <SampleNotice/>
    else => {}
  }
}

view FirstSteps() {
  <div class="card stack">
    <h2>"Three steps to a running clock"</h2>
    <ol>
      <li>
        <a href="/settings">"Add your crews"</a>
        ", with the working hours that each is usually allowed."
      </li>
      <li>
        <a href="/people">"Invite their people"</a>", who pass the keys on from their phones."
      </li>
      <li><a href="/apartments/new">"Record the first move-out"</a>"."</li>
    </ol>
    <div class="row">
      <button class="primary" on.click={await Server.sample.load()}>"Load a sample month"</button>
      <span class="muted">"to look around first. You can clear it afterward."</span>
    </div>
  </div>
}

view SampleNotice() {
  <p class="muted">
    "You're looking at sample apartments. "
    <button
      class="link"
      on.click={
        detail = "Its apartments go, with all that's been done to them. The crews stay."
        if await dialog.confirm(
          "Clear the sample?",
          detail: detail,
          accept: "Clear it",
          is_destructive: true,
        ) {
          await Server.sample.clear()
        }
      }
    >
      "Clear the sample"
    </button>
  </p>
}
