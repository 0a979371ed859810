// The chart of a job's days. It's one grid, in which the names have the first column.
import time { Date }
import ../../share/period { Period, day_label, is_weekend, month_name, weekday_name }
import ../../src/chart { Bar, Chart, Column, Outlook, Row }

// The months, the weekdays and the days themselves come above the neighbors.
const heading_rows = 3

table describe(outlook: Outlook) -> Str {
  :clear      => "Suits everyone"
  :one_away   => "One person away"
  :blocked    => "No run works"
  :impossible => "Not a possible date"
}

pub view DayChart(chart: Chart, booked: Period?, chosen: Period?, on.choose: Date, on.ask: Text) {
  live last_row = heading_rows + chart.rows.size
  live first_possible = chart.columns.find_where(column => column.outlook is not :impossible)
  live most_hopeful = chart.columns.first_where(column => column.outlook is :clear)?.date
    else chart.columns.first_where(column => column.outlook is :one_away)?.date

  task follow_choice {
    restart on booked, chosen

    if chosen is not none {
      Window.scroll_into_view("chosen-days")
    } else if booked is not none {
      Window.scroll_into_view("booked-days")
    } else if @most_hopeful is not none {
      Window.scroll_into_view("opening-days")
    }
  }

  <div class="scroller" tabindex="0" role="group" aria-label="Chart of days">
    <div class="chart" style.--days="{chart.columns.size}" style.--rows="{@last_row}">
      <div class="name corner"></div>
      <Months days={chart.days}/>
      <strong class="name everyone">"Everyone"</strong>
      for i, column in chart.columns key i {
        <DayColumn
          column={column}
          position={i + 2}
          is_tab_stop={i == @first_possible}
          on.choose={on.choose(column.start)}
        />
      }
      for i, row in chart.rows {
        <NeighborRow
          row={row}
          days={chart.days}
          position={heading_rows + i + 1}
          on.ask={on.ask(row.id)}
        />
      }
      if @most_hopeful is some(first) {
        // This reaches the chart's end, so that scrolling to it brings its first day beside the
        // names.
        rest = Period { first, last: chart.days.last }
        <Span id="opening-days" class="opening" days={rest} within={chart.days}/>
      }
      if booked is some(run) {
        <Span id="booked-days" class="booked" days={run} within={chart.days}/>
      }
      if chosen is some(run) and run.overlaps(chart.days) {
        <Span id="chosen-days" class="chosen" days={run} within={chart.days}/>
      }
    </div>
  </div>
  <ul class="row legend" aria-label="Key">
    for outlook in Outlook.all {
      <li><i class="day {outlook.name}"></i>{describe(outlook)}</li>
    }
    <li><i class="bar"></i>"Dates to avoid"</li>
    <li><i class="bar given-up"></i>"Given up for this job"</li>
    <li><i class="lane"></i>"Hasn’t agreed"</li>
    if booked is not none { <li><i class="booked"></i>"Booked"</li> }
  </ul>
}

// A box over the columns of some days, cut off at the chart's edges.
view Span(days: Period, within: Period, children: view(), ...div) {
  live first = max(days.start(), within.start()) - within.start() + 2
  live last = min(days.end(), within.end()) - within.start() + 2

  <div style.grid-column-start="{@first}" style.grid-column-end="{@last + 1}" ...>children()</div>
}

view Months(days: Period) {
  for i, month in days.first.year_month().through(days.last.year_month()) key i {
    whole = Period { first: month.first_day(), last: month.last_day() }
    <Span class="month" days={whole} within={days}>
      <span>"{month_name(whole.first)} {month.year}"</span>
    </Span>
  }
}

view DayColumn(column: Column, position: Int, is_tab_stop: Bool, on.choose) {
  live tip = "{day_label(column.date)}: {describe(column.outlook)}"

  <div
    class="weekday"
    class.weekend={is_weekend(column.date.day_number())}
    style.grid-column-start="{position}"
    aria-hidden="true"
  >
    {weekday_name(column.date).first_bytes(1)}
  </div>

  // Tab stops at only one of these, since there may be hundreds. The arrows go on to any other run.
  <button
    class="plain day {column.outlook.name}"
    style.grid-column-start="{position}"
    tabindex={if is_tab_stop { 0 } else { -1 }}
    aria-label={@tip}
    data-tip={@tip}
    disabled={column.outlook is :impossible}
    on.click={on.choose()}
  >
    "{column.date.day}"
  </button>
}

view NeighborRow(row: Row, days: Period, position: Int, on.ask) {
  <div class="neighbor" style.--row="{position}">
    <button class="plain name" aria-label="{row.name} {row.stance.phrase}" on.click={on.ask()}>
      <span>{row.name}</span>
      <small class={row.stance.tone}>{row.stance.label}</small>
    </button>
    <div class="lane {row.stance.name}"></div>
    for i, bar in row.given_up key i {
      <Span
        class="bar given-up"
        days={bar.days}
        within={days}
        data-tip="{tip(bar)} (given up for this job)"
      >
        if bar.days.length() > 2 { {bar.label} }
      </Span>
    }
    for i, bar in row.avoided key i {
      <Span class="bar" days={bar.days} within={days} data-tip={tip(bar)}>
        if bar.days.length() > 2 { {bar.label} }
      </Span>
    }
  </div>
}

fn tip(bar: Bar) -> Text {
  if bar.label.is_empty() { bar.days.label() } else { "{bar.label}: {bar.days.label()}" }
}
