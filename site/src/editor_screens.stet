// Writing a scene, and rewriting one. Only a screen can await a query, and a form has to be in the
// view that has its draft, so each screen has its own. The rest is in SceneFields and SaveBar.
import calls { Edit }
import drafts
import editing { Draft }
import form_state
import router
import widgets/dialog
import ../../share/script { Script }
import ../../src/account
import ../../src/casting
import ../../src/crew
import ../../src/questions
import ../../src/scenes
import ../../src/secrets
import ./clash_choices
import ./clash_words { Names }
import ./layout { Shell }
import ./other_writers { ClashCount, Clashes, News, Rewrite, rivals }
import ./questions_dialog { Asking, QuestionsDialog, questions_behind }
import ./scene_fields { Adding, AddingDialog, SceneFields }

view NewSceneScreen() at "/write" in Shell {
  live me = await Server.account.me()
  live parts = await Server.casting.list()
  live members = await Server.crew.list()
  live tracked = await Server.secrets.list()
  live next = await Server.scenes.next_number()
  var adding: Adding? = none
  var asking = Asking {}
  var draft = Draft<Script>.blank().preset((edit new) => {
    new.episode.set(@next.episode)
    new.number.set(@next.number)
  })

  <title>"New scene"</title>
  <h1>"New scene"</h1>
  <form
    id="editor"
    edits={edit @draft}
    key={1}
    on.submit={
      id = await Server.scenes.add(form, answers: @asking.answers) catch refusal {
        written = @draft.value() else fail refusal
        @asking.topics =
          await questions_behind(refusal, () => await Server.questions.before_saving(none, written))
        return
      }

      form.reset()
      router.push("/scenes/{id}")
    }
  >
    <drafts.Autosave name="new scene"/>
    <SceneFields
      draft={edit @draft}
      parts={@parts}
      members={@members}
      tracked={@tracked}
      scene_id={none}
      openings={[]}
      today={@me.today}
      on.add={@adding = value}
    />
    <SaveBar asking={edit @asking} discard="Discard" on.discard={router.push("/")}/>
  </form>
  <AddingDialog adding={edit @adding}/>
}

view EditSceneScreen(id: Text) at "/scenes/{id}/edit" in Shell {
  live me = await Server.account.me()
  live parts = await Server.casting.list()
  live members = await Server.crew.list()
  live tracked = await Server.secrets.list()
  live scene = await Server.scenes.one(id)
  live openings = await Server.scenes.openings(id)
  var adding: Adding? = none
  var asking = Asking {}

  // allow(unchecked-edit): `others` does the asking, and the save is an Edit of what it checked.
  var draft = Draft.of(Rewrite { script: @scene.script })
  live names = Names.of(@parts, @tracked, @me.today)
  live others = rivals(
    @draft,
    @scene.script,
    @names,
    on.base: @draft.base.set(value),
    on.choice: clash_choices.apply(edit @draft.script, @scene.script, value.0, value.1),
    on.missing: clash_choices.bring_in(edit @draft.script, @scene.script, value),
  )

  <title>"Edit {@scene.script.label()}"</title>
  <h1>"Edit {@scene.script.label()}"</h1>
  <form
    id="editor"
    edits={edit @draft}
    key={id}
    on.submit={
      written = @draft.script.value() else return show_mistakes(form)
      if not @others.may_save() { return }
      change = Edit.of(@scene.script, written)
      _ = await Server.scenes.rewrite(id, change, answers: @asking.answers) catch refusal {
        @asking.topics =
          await questions_behind(refusal, () => await Server.questions.before_saving(id, written))
        return
      }

      form.reset()
      router.push("/scenes/{id}")
    }
  >
    <drafts.Autosave name="scene"/>
    <SceneFields
      draft={edit @draft.script}
      parts={@parts}
      members={@members}
      tracked={@tracked}
      scene_id={id}
      openings={@openings}
      today={@me.today}
      on.add={@adding = value}
    >
      view beside(line_id) { <Clashes others={@others} line_id={line_id}/> }
    </SceneFields>
    <Clashes others={@others} line_id={none}/>
    <News others={@others}/>
    <SaveBar
      asking={edit @asking}
      discard="Discard changes"
      on.discard={router.push("/scenes/{id}")}
    >
      <ClashCount others={@others}/>
    </SaveBar>
  </form>
  <AddingDialog adding={edit @adding}/>
}

// Passing `form` to any call puts a message at each field that doesn't fit.
fn show_mistakes(_: Rewrite) {}

// Ends the editor's form, with the questions that a save may raise. `discard` is a button's label.
view SaveBar(edit asking: Asking, discard: Str, children: view(), on.discard) {
  <footer class="save-bar">
    children()
    <button id="save" class="primary">"Save scene"</button>
    <button
      type="button"
      on.click={
        if await may_discard() {
          form.reset()
          await on.discard()
        }
      }
    >
      {discard}
    </button>
  </footer>
  <QuestionsDialog asking={edit @asking} accept="Answer and save" on.click={form.submit()}/>
}

fn may_discard() -> Bool {
  if not form_state.is_dirty("editor") { return true }
  await dialog.confirm(
    "Throw away what you've written?",
    accept: "Throw it away",
    decline: "Keep writing",
    is_destructive: true,
  )
}
