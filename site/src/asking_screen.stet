// Who to talk to next, with everything to ask each of them in one call.
import avatar { Avatar }
import icons { Icon }
import widgets/relative_time { RelativeTime }
import ../../src/asking { Call, Question }
import ../../src/asks { Ask }
import ../../src/jobs
import ./answer_sheet { AnswerSheet }
import ./answers_panel { StanceBadge }
import ./contact { ContactLinks }
import ./layout { Shell }

data Conversation { job_id: Text, neighbor_id: Text }

view AskingScreen() at "/ask" in Shell {
  live calls = await Server.asking.calls()
  var open: Conversation? = none

  <title>"Who to ask"</title>
  <header>
    <hgroup>
      <h1>"Who to ask"</h1>
      <p>"The neighbors whose word would move a job along, with the most urgent first."</p>
    </hgroup>
  </header>
  if @calls.is_empty() {
    <div class="empty">
      <Icon name={icons.coffee}/>
      <h2>"Nobody to ask"</h2>
      <p>"No job is waiting for an answer, or held up by just one person."</p>
    </div>
  }
  <ul class="calls" tabindex="-1">
    for call in @calls {
      <CallCard call={call} on.ask={@open = Conversation { job_id: value, neighbor_id: call.id }}/>
    }
  </ul>
  if @open is some(open) {
    questions = @calls.first_where(call => call.id == open.neighbor_id)?.questions else []
    ask = copy questions.first_where(question => question.job_id == open.job_id)?.ask
    <ConversationSheet about={open} ask={ask} on.close={@open = none}/>
  }
}

view CallCard(call: Call, on.ask: Text) {
  <li class="card call">
    <div class="stack who">
      <div class="row name">
        <Avatar name={call.contact.name}/>
        <div>
          <h2><a href="/neighbors/{call.id}">{call.contact.name}</a></h2>
          <small class="muted">{call.contact.place}</small>
        </div>
      </div>
      <ContactLinks contact={call.contact}/>
      if call.last_note is some(note) {
        <small class="muted last-note">
          <span class="quote">"“{note.text}”"</span>
          " {note.author}, " <RelativeTime at={note.at} is_past={true}/>
        </small>
      }
    </div>
    <ul class="list">
      for question in call.questions {
        <QuestionRow name={call.contact.name} question={question} on.ask={on.ask(question.job_id)}/>
      }
    </ul>
  </li>
}

view QuestionRow(name: Str, question: Question, on.ask) {
  <li class="question">
    <div>
      <a href="/jobs/{question.job_id}">{question.title}</a>
      <small>{question.detail}</small>
      if question.ask is some(ask) {
        lead = if question.need is :holds_up_job { "Smallest ask" } else { "Ask" }
        <small class="ask">"{lead}: {ask.words}."</small>
      }
    </div>
    match question.need {
      :contests_booking => <span class="badge danger">"Contested"</span>
      :holds_up_job => <span class="badge warning">"One away"</span>
      :has_not_answered => <StanceBadge stance={question.stance}/>
    }
    <button class="small" aria-label="Ask {name} about {question.title}" on.click={on.ask()}>
      "Record"
    </button>
  </li>
}

view ConversationSheet(about: Conversation, ask: Ask?, on.close) {
  live job = Server.jobs.one(about.job_id)

  if @job is some(job)
      and job.affected.first_where(it => it.id == about.neighbor_id) is some(neighbor) {
    <AnswerSheet job={job} neighbor={neighbor} ask={ask} key={neighbor.id} on.close={on.close()}/>
  }
}
