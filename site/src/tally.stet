// An event's main figures.
import ../../share/range { Stage, Standing }
import ../../share/summary { Status, Summary }
import ./page_clock
import ./wording

pub table billed_label(status: Status) -> Str {
  :open     => "Billed today"
  :begun    => "Final number billed"
  :canceled => "Billable when canceled"
}

pub view Tally(summary: Summary) {
  live standing = summary.position.standing
  live extra = @standing.billed() - @standing.count

  <dl class="tally">
    <div class="billed">
      <dt>{billed_label(summary.status)}</dt>
      <dd class="figure">{wording.guests(@standing.billed())}</dd>
      <dd>
        {wording.amount(summary.order())}
        if summary.details.has_one_meal() {
          " at {wording.money(summary.details, summary.details.price)} each"
        } else {
          " in all"
        }
      </dd>
    </div>
    <div>
      <dt>
        if summary.status is :open { "Meals to prepare" } else { "Last count" }
      </dt>
      <dd class="figure">{@standing.count.with_commas()}</dd>
      <dd>
        if @extra > 0 { "{@extra.with_commas()} fewer than billed" } else { "The same as billed" }
      </dd>
    </div>
    if summary.status is :open {
      <div class="range">
        <dt>"Allowed range"</dt>
        <dd class="figure">{wording.allowed(@standing)}</dd>
        <dd>{origin(@standing, summary.passed)}</dd>
      </div>
      <div class="next">
        <dt>"Next checkpoint"</dt>
        if summary.upcoming.first() is some(next) {
          <dd class="figure">{wording.day(next.day)}</dd>
          <dd>
            "At midnight, {wording.days_until(next.day, page_clock.today(summary.details.zone))}"
          </dd>
        } else {
          <dd class="figure">"None"</dd>
          <dd>"The range narrows no further"</dd>
        }
      </div>
    }
  </dl>
}

// A checkpoint that only kept the range that a request had set isn't credited with it.
fn origin(standing: Standing, passed: [Stage]) -> Text {
  last = passed.last() else return "No checkpoint has passed"
  is_from_checkpoint =
    passed.any(it => it.standing.has_range_of(standing) and (it.gives_floor() or it.gives_top()))
  if not is_from_checkpoint { return "Since a request was accepted" }
  "Since the {wording.day(last.checkpoint.day)} checkpoint"
}
