// Finds the runs of days that suit everyone, and those that only one person is in the way of.
import ../share/period { Day, Period }
import ../share/terms { Terms }
import ./avoided { Avoided }
import ./job { Answer, Job }
import ./ranges

// An affected neighbor, as one job sees them. `avoided` has the dates that could hold it up, and
// `answer` says which of their days still do.
pub data Party { id: Text, answer: Answer, avoided: List<Avoided> }

// `all` has all of the neighbor's dates to avoid. Keeping those that are given up altogether would
// change no verdict, but the search would ask about them again for every run.
pub fn Party.of(job: Job, id: Str, all: [Avoided]) -> Party {
  answer = job.answer_of(id)
  avoided = all.filter(dates => dates.concerns(job.id) and not answer.gives_up_all(dates))
  Party { id, answer, avoided }
}

// The brief's rule, for one neighbor. The code below is proved against this, and doesn't use it.
pub spec fn can_live_with(party: Party, run: Period) -> Bool {
  party.answer.stance is :agreed
    and (every avoided in party.avoided {
      every day in run.start()..=run.end() {
        not avoided.covers(day)
          or avoided.is_excepted(party.answer.exceptions, day)
          or ranges.include(party.answer.ranges, avoided.id, day)
      }
    })
}

pub fn Party.blocks(self, run: Period) -> Bool {
  claim result == (not can_live_with(self, run))

  @answer.stance is not :agreed or @avoided.any(dates => @answer.still_avoids_any(dates, run))
}

// `one_away` has the id of the only neighbor who's in the way.
pub type Verdict = clear | one_away(Text) | blocked

pub spec fn blockers(parties: [Party], run: Period) -> List<Text> {
  parties.filter(party => not can_live_with(party, run)).map(party => party.id)
}

pub spec fn verdict_of(blockers: [Text]) -> Verdict {
  if blockers.size == 0 {
    :clear
  } else if blockers.size == 1 {
    :one_away(blockers[0])
  } else {
    :blocked
  }
}

pub fn judge(parties: [Party], run: Period) -> Verdict {
  claim result == verdict_of(blockers(parties, run))
  claim (result is :clear) == (every party in parties { can_live_with(party, run) })
  claim (result is :one_away(_)) == (parties.count(party => not can_live_with(party, run)) == 1)
  claim if result is :one_away(id) {
    every party in parties { can_live_with(party, run) or party.id == id }
  }

  var verdict = Verdict.clear
  for party in parties {
    if not party.blocks(run) { continue }
    if verdict is not :clear { return :blocked }
    verdict = :one_away(party.id)
  }

  verdict
}

// A run that doesn't fit the job's possible dates is blocked, whatever the neighbors say.
fn judge_start(terms: Terms, parties: [Party], start: Day) -> Verdict {
  judge(parties, terms.run_from(start) else return :blocked)
}

// Runs that start on consecutive days and have the same verdict.
pub data Opening { first_start: Day, last_start: Day, verdict: Verdict }

pub fn Opening.has(self, start: Day) -> Bool { @first_start <= start <= @last_start }

// Every run from today on that's clear or one person away, in order.
pub fn openings(terms: Terms, parties: [Party], today: Day) -> List<Opening> {
  // Whatever is listed is right.
  claim every opening in result {
    today <= opening.first_start <= opening.last_start
      and opening.verdict is not :blocked
      and (every start in opening.first_start..=opening.last_start {
        judge_start(terms, parties, start) == opening.verdict
      })
  }

  // No good day is missed.
  claim every start: Day {
    if start >= today and judge_start(terms, parties, start) is not :blocked {
      any opening in result { opening.has(start) }
    }
  }

  span = terms.span()
  var found = List<Opening>()
  for start in max(today, span.start())..=span.end() {
    verdict = judge_start(terms, parties, start)
    if verdict is :blocked { continue }
    if found.last() is some(latest)
        and latest.last_start == start - 1
        and latest.verdict == verdict {
      found[found.size - 1].last_start = start
    } else {
      found.push(Opening { first_start: start, last_start: start, verdict })
    }
  }

  found
}
