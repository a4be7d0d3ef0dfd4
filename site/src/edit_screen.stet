// Where the caterer changes an event's details and its coming checkpoints.
import drafts
import editing { Draft }
import router
import ../../src/revisions
import ./layout { Shell }
import ./terms_fields { TermsFields }

view EditScreen(id: Text) at "/events/{id}/edit" in Shell {
  live terms = await Server.revisions.current_terms(id)
  var draft = Draft.of(@terms)

  <title>"Edit {@terms.details.title}"</title>
  <form
    class="long-form"
    edits={edit @draft}
    key={id}
    on.submit={
      await Server.revisions.revise(id, form)
      router.push("/events/{id}")
    }
  >
    <hgroup>
      <h1>"Edit {@terms.details.title}"</h1>
      <p>
        "The host will see what you change. Checkpoints that have passed are fixed, and aren't listed."
      </p>
    </hgroup>
    <drafts.Autosave name="terms"/>
    <TermsFields terms={edit @draft}/>
    <footer>
      <button
        type="button"
        on.click={
          form.reset()
          router.push("/events/{id}")
        }
      >
        "Cancel"
      </button>
      <button class="primary">"Save changes"</button>
    </footer>
  </form>
}
