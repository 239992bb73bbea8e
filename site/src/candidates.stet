// Where each candidate stands at a spot.
import icons { Icon }
import ../../share/conclusions { Conclusions }
import ../../src/studies { Painting, Study }
import ./links { Focus, Links }
import ./paint { PigmentLabel, heaviest_first }

pub view Candidates(concluded: Conclusions, edit picked: Focus) {
  live drawing = concluded.drawing()
  live possible = concluded.remaining()
  live unlinked = @possible.filter(pigment => not @drawing.pigments.has(pigment))
  live ruled_out = concluded.ruled_out()

  <hgroup>
    <h2>
      "{@possible.size} of {concluded.candidates.size.with_noun("pigment", "pigments")} still possible"
    </h2>
    <p>"The paint may be a mixture, so a pigment needn't explain every element."</p>
  </hgroup>
  if @drawing.elements.is_empty() {
    <p class="empty">
      "Once an element is found, it's linked here to the pigments that could explain it."
    </p>
  } else {
    <Links concluded={concluded} picked={edit @picked}/>
  }
  if not @unlinked.is_empty() {
    <h3>"Possible, though no finding points to them"</h3>
    <ul class="chips unlinked">
      for pigment in @unlinked { <li><PigmentLabel pigment={pigment}/></li> }
    </ul>
  }
  if not @ruled_out.is_empty() {
    <h3>"Ruled out"</h3>
    <ul class="chips ruled-out">
      for pigment in @ruled_out {
        missing = heaviest_first(concluded.missing_elements(pigment))
        <li>
          <s><PigmentLabel pigment={pigment}/></s>
          <small>"no {missing.map(it => Text(it.symbol)).join(", ")}"</small>
        </li>
      }
    </ul>
  }
}

// A conclusion is only as good as the list that it was drawn from, so this says what that lacks.
pub view CandidateNote(study: Study) {
  if not study.set_aside.is_empty() {
    <p class="muted note">
      "Set aside for this painting, and so not considered: {study.set_aside.map(it => Text(it.name)).join(", ")}."
    </p>
  } else if study.candidates.is_empty() and not study.painting.is_archived {
    <p class="alert note">
      <span>
        "There are no candidates yet. A senior scientist enters them under "
        <a href="/pigments">"Pigments"</a> "."
      </span>
    </p>
  }
}

pub view FrozenNote(painting: Painting) {
  if painting.is_archived {
    <p class="row muted frozen">
      <Icon name={icons.snowflake}/>
      <span>
        "This painting is archived, so its candidates and the pigments set aside for it are frozen. It still takes findings."
      </span>
    </p>
  }
}
