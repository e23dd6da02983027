// One scene as the writers see it, or just as any of its cast would.
import calls
import icons { Icon }
import locale
import router
import widgets/dialog
import ../../share/exposure { Reader }
import ../../share/masking
import ../../share/script { Script }
import ../../src/account
import ../../src/casting
import ../../src/questions
import ../../src/scenes { PastOpening }
import ../../src/schedule { Recipient, Tag }
import ../../src/secrets
import ./dates
import ./layout { BackLink, Shell }
import ./lessons { Lessons }
import ./marks { ReaderName, SecretTag, StageBadge }
import ./paper { Paper, PaperLine, Sides }
import ./questions_dialog { Asking, QuestionsDialog, questions_behind }
import ./who_can_open { Access }

view SceneScreen(id: Text, edit read_as: Text = "") at "/scenes/{id}" in Shell {
  live me = await Server.account.me()
  live scene = await Server.scenes.one(id)
  live slot = await Server.schedule.one(id)
  live crew = await Server.schedule.crew_of(id)
  live openings = await Server.scenes.openings(id)
  live tracked = await Server.secrets.list()
  live written = @scene.script
  live recipients = @slot.cast + @crew
  live has_crew = not @crew.is_empty()
  live access = Access.of(@written.is_draft, @written.shoots_on, @me.today, @has_crew)
  live decision = calls.deciding_on(@written)
  live names =
    Map.of(@slot.cast.flat_map(it => it.reader.parts()), part => (copy part.id, Text(part.name)))
  live previewed = @slot.cast.map(it => it.reader).first_where(reader => reader.id == @read_as)
  var asking = Asking {}

  action remove() {
    skip if running

    if await dialog.confirm(
      "Delete {@written.label()}?",
      detail: "Anyone who has learned a secret from it stays on that secret's list.",
      accept: "Delete",
      is_destructive: true,
    ) {
      await delete_or_ask()
    }
  }

  fn delete_or_ask() {
    await Server.scenes.remove(id, @decision.seen, @asking.answers) catch refusal {
      @asking.topics =
        await questions_behind(refusal, () => await Server.questions.before_deleting(id))
      return
    }

    router.replace("/")
  }

  <title>{@written.label()}</title>
  <BackLink href="/">"Scenes"</BackLink>
  <header>
    <hgroup>
      <h1>{@written.label()}</h1>
      <p>
        "Shoots {dates.long_day(@written.shoots_on)} "
        if @access is :crew_only(_) {
          <span class="badge success">"Open to crew"</span>
        } else {
          <StageBadge stage={@slot.stage} shoots_on={@slot.shoots_on} today={@me.today}/>
        }
      </p>
    </hgroup>
    <button class="ghost" on.click={remove()}><Icon name={icons.trash_2}/>"Delete scene"</button>
    <a class="button primary" href="/scenes/{id}/edit"><Icon name={icons.pencil}/>"Edit scene"</a>
  </header>
  <div class="desk">
    <div class="stack">
      <div class="segmented read-as" role="group" aria-label="Read it as">
        <button aria-pressed={@previewed is none} on.click={@read_as = ""}>"Full script"</button>
        for member in @slot.cast key member.reader.id {
          <button
            aria-pressed={@read_as == member.reader.id}
            on.click={@read_as = member.reader.id}
          >
            "As {member.reader.characters()}"
          </button>
        }
      </div>
      if @previewed is some(reader) {
        <Paper heading={@written.heading} watermark={reader.name}>
          <Sides lines={masking.sides(@written.lines, reader.part_ids())} speakers={@names}/>
        </Paper>
      } else {
        <FullScript written={@written} names={@names} tags={@slot.secrets}/>
      }
      <p class="muted">"Last saved by {@scene.edited_by}, {dates.moment(@scene.edited_at)}"</p>
    </div>
    <aside class="card panel">
      <h2>"Who gets what"</h2>
      if @access.is_crew_first() {
        <p class="alert">{@access.describe(@me.today, @has_crew, now: "now")}</p>
      }
      if @slot.cast.is_empty() { <p class="muted">"Nobody is in this scene yet."</p> }
      for member in @recipients key member.reader.id {
        <div class="reader">
          <ReaderName reader={member.reader}/>
          <p class="how">"{member.reader.capacity()}{reading_note(member, @openings)}"</p>
          <Lessons
            reader={member.reader}
            lines={@written.lines}
            tracked={@tracked}
            is_closed={@access is :closed}
          />
        </div>
      }
      <FormerReaders openings={@openings} recipients={@recipients}/>
    </aside>
  </div>
  <QuestionsDialog
    asking={edit @asking}
    accept="Answer and delete"
    on.click={await delete_or_ask()}
  />
}

fn reading_note(member: Recipient, openings: [PastOpening]) -> Text {
  if member.reader.is_vacant() { return "" }
  if member.progress is :opened
      and openings.last_where(it => it.person.id == member.reader.id) is some(opening) {
    return " · opened {dates.moment(opening.at)}"
  }

  " · {marks.progress_words(member.progress)}"
}

view FormerReaders(openings: [PastOpening], recipients: [Recipient]) {
  live former =
    openings.filter(opening => not recipients.any(it => it.reader.id == opening.person.id))
  live names = script.distinct(@former.map(opening => opening.person.label()))

  if not @names.is_empty() {
    <p class="muted former">"No longer in this scene, but opened it: {locale.list(@names)}."</p>
  }
}

view FullScript(written: Script, names: Map<Text, Text>, tags: [Tag]) {
  <Paper heading={written.heading}>
    for line in written.lines {
      <PaperLine
        speaker={line.speaker.map(id => names.get(id) else "")}
        class.tagged={not line.secrets.is_empty()}
      >
        view words() { {line.text} }
        for tag in tags if line.secrets.has(tag.id) { <SecretTag id={tag.id} title={tag.title}/> }
      </PaperLine>
    }
  </Paper>
}
