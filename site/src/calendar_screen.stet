// A month of booked work, beside a list of what's coming up.
import icons { Icon }
import time { YearMonth }
import ../../share/period { Period, month_name }
import ../../src/account
import ../../src/calendar { MonthPage, Work }
import ./layout { Shell }

view CalendarScreen(month: YearMonth? = none) at "/calendar" in Shell {
  live me = await Server.account.me()
  live page = await Server.calendar.month_page(month)
  live title = "{month_name(@page.month.first_day())} {@page.month.year}"

  <title>"Calendar"</title>
  <header>
    <hgroup><h1>{@title}</h1><p>"Work that has been booked."</p></hgroup>
    <a class="button ghost" href="/calendar">"Today"</a>
    if @page.month.plus_months(-1) is some(earlier) {
      <a class="button icon" href="/calendar?month={earlier}" aria-label="Previous month">
        <Icon name={icons.chevron_left}/>
      </a>
    }
    if @page.month.plus_months(1) is some(later) {
      <a class="button icon" href="/calendar?month={later}" aria-label="Next month">
        <Icon name={icons.chevron_right}/>
      </a>
    }
  </header>
  <div class="calendar">
    <MonthGrid page={@page} has_links={@me.is_in_office}/>
    <Upcoming work={@page.upcoming} has_links={@me.is_in_office}/>
  </div>
}

// The weeks start on Monday, and are cut off at the ends of the month.
fn weeks_of(month: YearMonth) -> List<Period> {
  var weeks = List<Period>(), first = month.first_day()
  for date in month.first_day().through(month.last_day()) {
    if date.weekday() == 1 { first = date }
    if date.weekday() == 7 or date == month.last_day() { weeks.push(Period { first, last: date }) }
  }

  weeks
}

view MonthGrid(page: MonthPage, has_links: Bool) {
  <div class="month">
    <div class="weekdays" aria-hidden="true">
      for name in ["Mon", "Tue", "Wed", "Thu", "Fri", "Sat", "Sun"] { <small>{name}</small> }
    </div>
    for week in weeks_of(page.month) key week.start() {
      <div class="week">
        for date in week.first.through(week.last) key date.day {
          <span
            class="date"
            class.today={date == page.today}
            style.grid-column-start="{date.weekday()}"
          >
            "{date.day}"
          </span>
        }
        for work in page.work if work.run.overlaps(week) {
          <WorkBar work={work} week={week} has_link={has_links}/>
        }
      </div>
    }
  </div>
}

view WorkBar(work: Work, week: Period, has_link: Bool) {
  live first = if work.run.first > week.first { work.run.first } else { week.first }
  live last = if work.run.last < week.last { work.run.last } else { week.last }

  <div
    class="work {work.firmness.name}"
    style.grid-column-start="{@first.weekday()}"
    style.grid-column-end="{@last.weekday() + 1}"
    data-tip="{work.title}: {work.run.short_label()}, {work.firmness.name}"
  >
    if work.firmness is :contested { <Icon name={icons.triangle_alert}/> }
    <Title work={work} has_link={has_link}/>
  </div>
}

view Title(work: Work, has_link: Bool) {
  if has_link { <a href="/jobs/{work.id}">{work.title}</a> } else { <span>{work.title}</span> }
}

view Upcoming(work: List<Work>, has_links: Bool) {
  <div class="stack upcoming">
    <h2>"Coming up"</h2>
    if work.is_empty() { <p class="muted">"Nothing is booked."</p> }
    <ul class="list">
      for item in work {
        <li>
          <div>
            <Title work={item} has_link={has_links}/>
            <small>{item.run.long_label()}</small>
            <small>{item.what}</small>
            if item.firmness is :contested {
              <span class="badge danger">"Contested: check with the manager"</span>
            }
          </div>
        </li>
      }
    </ul>
  </div>
}
