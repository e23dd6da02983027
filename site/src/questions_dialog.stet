// Asks a writer whether each cut line is the one that's tagged, before a save or a deletion.
import calls { CallError }
import locale
import widgets/dialog
import ../../src/questions { Question, Quote, Topic }
import ../../src/state { Answer, Answers, Verdict }

// The dialog is open while there are topics. If the server asks again, because someone has opened
// the scene meanwhile, the answers to the other questions are kept.
pub data Asking { topics: List<Topic> = [], answers: Answers = Map() }

// What to ask, if a change was refused for want of answers. Otherwise this fails with the refusal,
// as it does if another writer has settled the questions since.
pub fn questions_behind(
  refusal: CallError,
  fetch: fn() -> List<Topic> fails CallError,
) -> List<Topic> {
  if refusal.code != "unanswered" { fail refusal }
  topics = await fetch()
  if topics.is_empty() { fail refusal }
  topics
}

fn verdict_on(question: Question, answers: Answers) -> Verdict? {
  answer = try answers.get(question.id)
  if question.people.all(it => answer.person_ids.has(it.id)) { answer.verdict } else { none }
}

table title_of(verdict: Verdict) -> Str {
  :same_line   => "Same line"
  :coincidence => "Coincidence"
}

// `accept` is the label of the button that goes ahead, which takes the caller's `on.click`.
pub view QuestionsDialog(edit asking: Asking, accept: Str, ...button) {
  live all = @asking.topics.flat_map(topic => topic.questions)
  live left = @all.count(question => verdict_on(question, @asking.answers) is none)

  if @all.is_empty() { return }
  <dialog.AlertDialog class="questions" aria-label="Cut lines" on.close={@asking = Asking {}}>
    <div class="stack">
      <h2 tabindex="-1" autofocus>"Is it the same line?"</h2>
      <p class="muted">
        "A line that was read and then cut has the same words as a tagged one. “Same line” puts its readers on the secret's list for good. “Coincidence” lists nobody, and you won't be asked again."
      </p>
      if @asking.topics.size > 1 {
        <Choice asked={@all} answers={edit @asking.answers} scope=" for all {@all.size}"/>
      }
      for at, topic in @asking.topics key at {
        <TopicCard topic={topic} answers={edit @asking.answers}/>
      }
      <div class="row">
        <p class="muted" role="status">"{@left.with_noun("question", "questions")} left"</p>
        <button
          type="button"
          class="primary end"
          disabled={@left > 0}
          on.click={@asking.topics.clear()}
          ...
        >
          {accept}
        </button>
        <button type="button" on.click={@asking = Asking {}}>"Cancel"</button>
      </div>
    </div>
  </dialog.AlertDialog>
}

view TopicCard(topic: Topic, edit answers: Answers) {
  <div class="card stack topic">
    <h3>"Tagged as “{topic.secret_title}”"</h3>
    <div class="stack tagged-quotes">
      for at, quote in topic.tagged key at { <Quoted quote={quote} lead="In"/> }
    </div>
    if topic.questions.size > 1 {
      <Choice
        asked={topic.questions}
        answers={edit @answers}
        scope=" for these {topic.questions.size}"
      />
    }
    for question in topic.questions {
      <div class="stack question" role="group" aria-label="Line cut from {question.cut.scene}">
        <Quoted quote={question.cut} lead="Cut from"/>
        <p>"Read by {locale.list(question.people.map(person => person.label()).sorted())}"</p>
        <Choice asked={[question]} answers={edit @answers}/>
      </div>
    }
  </div>
}

view Quoted(quote: Quote, lead: Str) {
  <div>
    <p class="quoted">
      if quote.speaker is some(name) { <b>"{name}: "</b> } {quote.text}
    </p>
    <small class="muted">"{lead} {quote.scene}"</small>
  </div>
}

// Gives all of these questions one answer. `scope` ends each button's label.
view Choice(asked: [Question], edit answers: Answers, scope: Str = "") {
  fn choose(verdict: Verdict) {
    for question in asked {
      @answers[question.id] = Answer { verdict, person_ids: question.people.map(it => it.id) }
    }
  }

  <div class="row choice">
    for verdict in Verdict.all {
      <button
        type="button"
        aria-pressed={asked.all(question => verdict_on(question, @answers) == verdict)}
        on.click={choose(verdict)}
      >
        "{title_of(verdict)}{scope}"
      </button>
    }
  </div>
}
