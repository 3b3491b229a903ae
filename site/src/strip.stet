// The strip that divides a vacancy by holder.
import ../../share/history { Attribution }
import ../../share/ledger { Ledger }
import ../../share/minutes { Minute, in_hours, minutes_a_day }
import ../../share/timeline { Stretch }
import ./backdrop { property_backdrop }
import ./holders { Roster }
import ./now

// A vacancy that's longer than this is squeezed to fit, so that it doesn't shrink all the others.
const widest_scale = 21 * minutes_a_day

// `stripes` is the contested time. `scale` is how many minutes the full width stands for. Without
// it, the vacancy fills the width.
pub view Strip(
  ledger: Ledger,
  stripes: List<Attribution>,
  backdrop: property_backdrop,
  at: Minute,
  scale: Int = 0,
) {
  live stretches = ledger.stretches(at)
  live width = max(1, max(min(scale, widest_scale), ledger.length(at)))

  <div
    class="strip"
    role="img"
    aria-label={backdrop.roster.describe(ledger.shares(at))}
    style.--day="{percent(minutes_a_day, @width)}%"
  >
    for stretch in @stretches key stretch.span.from {
      <span
        class="stretch {backdrop.roster.color(stretch.charged_to)}"
        class.running={ledger.status is :empty and stretch.span.to == at}
        style.inset-inline-start="{percent(stretch.span.from - ledger.moved_out, @width)}%"
        style.width="{percent(stretch.span.length(), @width)}%"
        data-tip={tip(stretch, backdrop.roster)}
      >
        for gap in backdrop.calendar.breaks(stretch.span) key gap.from {
          <i
            class="off-hours"
            style.inset-inline-start="{percent(gap.from - stretch.span.from, stretch.span.length())}%"
            style.width="{percent(gap.length(), stretch.span.length())}%"
          ></i>
        }
        <b>{backdrop.roster.name(stretch.charged_to)}</b>
        if stretch.held_by != stretch.charged_to {
          <i class="original {backdrop.roster.color(stretch.held_by)}"></i>
        }
      </span>
    }
    for plea in stripes key plea.span.from {
      <span
        class="contested"
        style.inset-inline-start="{percent(plea.span.from - ledger.moved_out, @width)}%"
        style.width="{percent(plea.span.length(), @width)}%"
        data-tip="Contested: {plea.reason}"
      ></span>
    }
  </div>
}

fn percent(minutes: Int, width: Int) -> F64 { F64(minutes * 10_000 / width) / 100.0 }

fn tip(stretch: Stretch, roster: Roster) -> Text {
  Stretch { span, held_by, charged_to } = stretch
  origin = if held_by == charged_to { "" } else { ", moved from {roster.name(held_by)}" }
  "{roster.name(charged_to)}, {in_hours(span.length())}{origin}: {now.describe_span(span)}"
}
