// What each affected neighbor has said about a job.
import avatar { Avatar }
import ../../share/stance { Stance }
import ../../src/jobs { Affected, JobPage }

pub view AnswersPanel(job: JobPage, on.ask: Text) {
  live agreed = job.affected.count(neighbor => neighbor.answer.stance is :agreed)

  <section>
    <header>
      <h2>"Answers"</h2>
      <span class="muted">"{@agreed} of {job.affected.size} agreed"</span>
    </header>
    <ul class="list answers">
      for neighbor in job.affected {
        <AnswerRow neighbor={neighbor} is_open={job.status.is_open()} on.ask={on.ask(neighbor.id)}/>
      }
    </ul>
  </section>
}

view AnswerRow(neighbor: Affected, is_open: Bool, on.ask) {
  live name = neighbor.contact.name
  live answer = neighbor.answer

  <li>
    <Avatar name={@name}/>
    <div>
      <a href="/neighbors/{neighbor.id}">{@name}</a>
      <small>
        if neighbor.has_left { "Moved away" } else { {neighbor.contact.place} }
      </small>
      if not @answer.conditions.is_blank() { <p class="typed quote">"“{@answer.conditions}”"</p> }
      for i, sentence in neighbor.exceptions key i { <p class="exception">{sentence}</p> }
    </div>
    <StanceBadge stance={@answer.stance}/>
    if is_open {
      <button class="small" aria-label="Record {@name}’s answer" on.click={on.ask()}>
        "Record"
      </button>
    }
  </li>
}

pub view StanceBadge(stance: Stance) { <span class="badge {stance.tone}">{stance.label}</span> }
