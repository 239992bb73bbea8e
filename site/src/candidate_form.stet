// The dialog in which a senior scientist chooses a painting's candidates from the library.
import widgets/dialog
import ../../share/pigment { Pigment }
import ../../src/paintings
import ../../src/studies { Study }
import ./paint { PigmentLabel }

pub view CandidateDialog(study: Study, on.close) {
  live library = (study.candidates + study.set_aside).sorted_by(it => it.name.lower_ascii())

  <dialog.Dialog aria-label="Candidates" class="roomy" on.close={on.close()}>
    <hgroup>
      <h2>"Candidates for this painting"</h2>
      <p>
        "Untick a pigment to set it aside, as when it's later than the painting. Each change is saved at once."
      </p>
    </hgroup>
    <div class="choices">
      for pigment in @library {
        <Choice
          painting_id={study.painting.id}
          pigment={pigment}
          is_saved_as_candidate={study.candidates.has(pigment)}
        />
      }
    </div>
    <footer>
      <a href="/pigments">"Enter another in the library"</a>
      <button class="primary" on.click={on.close()}>"Done"</button>
    </footer>
  </dialog.Dialog>
}

view Choice(painting_id: Text, pigment: Pigment, is_saved_as_candidate: Bool) {
  // The box shows what's being saved until the server replies. If it refuses, the box goes back.
  live is_candidate =
    Server.paintings.set_candidate.pending_for(pigment.id)?.is_candidate else is_saved_as_candidate

  <label>
    <input
      type="checkbox"
      checked={@is_candidate}
      on.change={Server.paintings.set_candidate(pigment.id, painting_id, checked)}
    />
    <PigmentLabel pigment={pigment}/>
  </label>
}
