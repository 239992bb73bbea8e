// The card that lists the simplest mixtures that fit a spot's findings.
import ../../share/conclusions { Conclusions }
import ../../share/mixtures { Part }
import ./links { Focus }
import ./paint { PigmentLabel, names_of }

const most_shown = 3

pub view MixtureCard(concluded: Conclusions, edit picked: Focus) {
  live answer = concluded.simplest_mixtures()
  live flagged = concluded.flagged

  if @answer?.is_empty() == true { return }
  <div class="card stack mixtures">
    <h2>"Simplest mixtures"</h2>
    if @answer is some(all) {
      <small class="muted">
        "It takes at least {all[0].size.with_noun("pigment", "pigments")} to explain what was found"
        if @flagged.is_empty() { "." } else { ", apart from {names_of(@flagged)}." }
        " The paint may hold more."
      </small>
      for i, parts in all[..min(all.size, most_shown)] key i {
        <Mixture parts={parts} picked={edit @picked}/>
      }
      if all.size > most_shown {
        <small class="muted">"And {all.size - most_shown} more of the same size."</small>
      }
    } else {
      <p class="muted">
        "There are too many combinations to list. More tests will narrow them down."
      </p>
    }
  </div>
}

// Pressing one picks out its links in the drawing.
view Mixture(parts: List<Part>, edit picked: Focus) {
  live focus = Focus.pigments(parts.flat_map(part => part.pigments.map(it => copy it.id)))

  <button
    class="plain mixture"
    aria-pressed={@picked == @focus}
    on.click={@picked = if @picked == @focus { :everything } else { @focus }}
  >
    for i, part in parts.sorted_by(it => it.pigments.size) key i {
      <span class="part">
        for place, pigment in part.pigments {
          if place > 0 { <small class="muted">" or "</small> }
          <PigmentLabel pigment={pigment}/>
        }
      </span>
    }
  </button>
}
