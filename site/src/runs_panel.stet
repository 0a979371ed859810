// The runs that suit everyone, beside those that one person could open up.
import icons { Icon }
import time { Date }
import ../../src/good_days { GoodDays, NearMiss, Stretch }

pub view RunsPanel(found: GoodDays, on.choose: Date, on.ask: Text) {
  <div class="columns">
    <section class="clear-runs">
      <h2><Icon name={icons.circle_check}/>"Suits everyone"</h2>
      if found.clear.is_empty() {
        <p class="muted">
          "No run is clear. That takes a yes from everyone, and days that nobody avoids."
        </p>
      }
      <ShortList items={found.clear}>
        view row(stretch) {
          <div>
            <strong>{stretch.days.long_label()}</strong><small>{choices_in(stretch)}</small>
          </div>
          <button
            class="small"
            aria-label="Choose {stretch.days.label()}"
            on.click={on.choose(stretch.days.first)}
          >
            "Choose"
          </button>
        }
      </ShortList>
    </section>
    <section class="near-runs">
      <h2><Icon name={icons.message_circle_question_mark}/>"One person away"</h2>
      if found.near_misses.is_empty() {
        <p class="muted">"No run is held up by just one person."</p>
      }
      <ShortList items={found.near_misses}>
        view row(miss) {
          <NearMissRow
            miss={miss}
            on.ask={
              on.choose(miss.ask.run.first)
              on.ask(miss.neighbor_id)
            }
          />
        }
      </ShortList>
    </section>
  </div>
}

view NearMissRow(miss: NearMiss, on.ask) {
  <div>
    <strong>{miss.stretch.days.long_label()}</strong>
    <small>"{miss.name} {miss.reasons.join(" and ")}"</small>
    <small class="ask">"Smallest ask: {miss.ask.words}."</small>
  </div>
  <button
    class="small"
    aria-label="Ask {miss.name} about {miss.stretch.days.label()}"
    on.click={on.ask()}
  >
    "Ask"
  </button>
}

fn choices_in(stretch: Stretch) -> Text {
  if stretch.run_count == 1 { "Fits exactly" } else { "{stretch.run_count} days to start on" }
}

const short_count = 5

// Dates that repeat each week can cut a year into dozens of stretches.
view ShortList<T: Copy + Equal + Owned>(items: List<T>, row: view(T)) {
  var shows_all = false

  if not items.is_empty() {
    <ul class="list">
      for i, item in items if @shows_all or i < short_count key i { <li>row(item)</li> }
    </ul>
  }
  if items.size > short_count and not @shows_all {
    <div>
      <button class="link" on.click={@shows_all = true}>
        "Show {items.size - short_count} more"
      </button>
    </div>
  }
}
