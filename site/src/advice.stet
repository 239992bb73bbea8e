// The card that suggests which element to test next.
import ../../share/conclusions { Conclusions }
import ../../share/next_test { Split }
import ../../share/pigment { Pigment }
import ../../share/instruments { Instrument }
import ./flags { Testimony, witnesses }
import ./paint { PigmentLabel, Symbol }

pub view NextTest(concluded: Conclusions, testimony: List<Testimony>) {
  live possible = concluded.remaining()
  live advice = concluded.advice()

  <div class="card stack next-test">
    <h2>"Test next"</h2>
    match @advice {
      :test(splits) => {
        <Suggestion split={splits[0]} possible={@possible} testimony={testimony}/>
        if splits.size > 1 {
          <ul class="runners-up" aria-label="Runners-up">
            <li class="muted">"Or"</li>
            for split in splits[1..min(splits.size, 4)] {
              <li>
                <Symbol element={split.element}/>
                <small>"{split.with_it} of {@possible.size}"</small>
              </li>
            }
          </ul>
        }
      }
      :settle(split) => <Suggestion
        split={split}
        possible={@possible}
        testimony={testimony}
        is_dispute={true}
      />
      :use_structure => <p class="muted">
        "No untested element divides the {@possible.size} pigments that remain. That may take a method that sees structure, such as Raman or X-ray diffraction."
      </p>
      :nothing_to_divide => <p class="muted">
        "Fewer than two pigments remain, so there's nothing to divide."
      </p>
    }
  </div>
}

view Suggestion(
  split: Split,
  possible: List<Pigment>,
  testimony: List<Testimony>,
  is_dispute: Bool = false,
) {
  live element = split.element

  <div class="suggestion">
    <span class="symbol">{@element.symbol}</span>
    <p>
      <strong>
        if is_dispute { "Settle the dispute over {@element.name}" } else { {@element.title()} }
      </strong>
      "If it's absent, that rules out {split.with_it} of the {possible.size}."
    </p>
  </div>
  <div class="sides">
    <Side
      label="{split.with_it} with it"
      pigments={possible.filter(it => it.elements.has(@element))}
    />
    <Side
      label="{split.without_it} without"
      pigments={possible.filter(it => not it.elements.has(@element))}
    />
  </div>
  if is_dispute {
    <small class="muted">
      "No untested element divides them. {@element.title()} stays undecided until one side withdraws its findings."
    </small>
  } else if split.was_tried {
    <small class="muted">
      "It wasn't testable for {witnesses(testimony, @element, :not_testable)}. Try another instrument."
    </small>
  } else if not Instrument.xrf.can_see(@element) {
    <small class="muted">"It's usually too light for XRF. Try another instrument."</small>
  }
}

view Side(label: Text, pigments: List<Pigment>) {
  <div>
    <small class="muted">{label}</small>
    <ul class="daubs" aria-label={label}>
      for pigment in pigments { <li><PigmentLabel pigment={pigment}/></li> }
    </ul>
  </div>
}
