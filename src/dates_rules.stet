// How a neighbor's saved dates to avoid may change, for `State.rules`. An exception names its dates
// by an id, so no id may ever come to mean other days.
part of state

// Each of a neighbor's later dates is as it was, or is new under an id that's new, or is an edit.
pub spec fn State.ids_keep_meaning(
  self,
  neighbor_id: Text,
  earlier: [Avoided],
  later: [Avoided],
) -> Bool {
  opaque

  every dates in later {
    has_new_id = @has_no_use_for(neighbor_id, dates.version()) and has_own_version(dates, later)
    earlier.has(dates)
      or is_new(dates, has_new_id)
      or (any it in earlier { not later.has(it) and is_edit(it, dates, has_new_id) })
  }
}

fn State.keeps_ids(self, neighbor_id: Str, earlier: [Avoided], later: [Avoided]) -> Bool {
  claim result == @ids_keep_meaning(neighbor_id, earlier, later)

  later.all(dates => {
    if earlier.has(dates) { return true }
    has_new_id = @is_unused(neighbor_id, dates.version()) and has_own_version(dates, later)
    is_new(dates, has_new_id)
      or earlier.any(it => not later.has(it) and is_edit(it, dates, has_new_id))
  })
}

fn is_new(dates: Avoided, has_new_id: Bool) -> Bool {
  has_new_id and dates.version() == dates.id and dates.earlier.is_empty()
}

// An edit changes only the reason, or else keeps the days as they were and gives the new ones an
// id.
fn is_edit(was: Avoided, now: Avoided, has_new_id: Bool) -> Bool {
  kept = Version { id: was.version(), days: was.days, repeat: was.repeat }
  now == (Avoided { ..was, reason: now.reason })
    or (has_new_id
      and now.id == was.id
      and now.only_for == was.only_for
      and now.earlier.size == was.earlier.size + 1
      and now.earlier[..was.earlier.size] == was.earlier
      and now.earlier.last() == kept)
}

fn has_own_version(dates: Avoided, all: [Avoided]) -> Bool {
  all.all(other => not other.has_id(dates.version()) or other == dates)
}

// None of this neighbor's dates to avoid has the id, and none of their exceptions names it, as one
// still may after its dates are removed.
pub spec fn State.has_no_use_for(self, neighbor_id: Text, id: Text) -> Bool {
  (every dates in (@avoided.row(neighbor_id) else []) { not dates.has_id(id) })
    and (every job_id: Text {
      if @jobs.row(job_id) is some(job) and job.answers.get(neighbor_id) is some(answer) {
        not answer.names(id)
      }
    })
}

fn State.is_unused(self, neighbor_id: Str, id: Str) -> Bool {
  claim result == @has_no_use_for(neighbor_id, id)

  (@avoided.get(neighbor_id) else []).all(dates => not dates.has_id(id))
    and @jobs.all().values().all(job => not job.answer_of(neighbor_id).names(id))
}
