// The drawing of a spot: its elements on one side, the pigments that could explain them on the
// other, and the links between.
import icons { Icon }
import ../../share/conclusions { Conclusions }
import ../../share/diagram { Diagram, Link }
import ../../share/elements { Element }
import ../../share/pigment { Pigment }
import ../../share/reasoning { Verdict }
import ./paint { PigmentLabel, Symbol, heaviest_first, names_of }

// What the person is pointing at or has picked. Links that don't touch it are faded.
pub type Focus = everything | element(Element) | pigments(List<Text>)

pub view Links(concluded: Conclusions, edit picked: Focus) {
  var hovered = Focus.everything
  live drawing = concluded.drawing()

  // A colleague's finding may have taken what was picked out of the drawing.
  live focus =
    [copy @hovered, copy @picked].first_where(it => is_drawn(@drawing, it)) else :everything
  live lit = @drawing.links.filter(link => touches(@drawing, link, @focus))

  <div class="diagram">
    <ul class="elements" aria-label="Elements">
      for i, element in @drawing.elements key element {
        <Node
          focus={:element(element)}
          is_lit={
            @focus is :everything or @focus == :element(element) or @lit.any(it => it.from == i)
          }
          picked={edit @picked}
          hovered={edit @hovered}
        >
          <ElementNode
            element={element}
            verdict={concluded.verdict(element)}
            is_unexplained={concluded.flagged.has(element)}
          />
        </Node>
      }
    </ul>
    <div class="between">
      <svg viewBox="0 0 100 1000" preserveAspectRatio="none" aria-hidden="true">
        for link in @drawing.links key (link.from, link.to) {
          from = middle(link.from, @drawing.elements.size)
          to = middle(link.to, @drawing.pigments.size)
          <path
            class="{link.kind.name}"
            class.faded={not @lit.has(link)}
            d="M0 {from} C50 {from} 50 {to} 100 {to}"
          />
        }
      </svg>
    </div>
    <ul class="pigments" aria-label="Pigments that could explain them">
      for i, pigment in @drawing.pigments {
        <Node
          focus={:pigments([copy pigment.id])}
          is_lit={@lit.any(it => it.to == i)}
          picked={edit @picked}
          hovered={edit @hovered}
        >
          <PigmentNode
            pigment={pigment}
            verdicts={heaviest_first(pigment.elements).map(it => (it, concluded.verdict(it)))}
            only_by_it={concluded.explained_only_by(pigment)}
          />
        </Node>
      }
    </ul>
  </div>
  <ul class="legend">
    <li class="only">"The only explanation"</li>
    <li class="shared">"One of several"</li>
    <li class="undecided">"Undecided element"</li>
  </ul>
}

fn is_drawn(drawing: Diagram, focus: Focus) -> Bool {
  match focus {
    :everything => false
    :element(element) => drawing.elements.has(element)
    :pigments(ids) => drawing.pigments.any(pigment => ids.has(pigment.id))
  }
}

fn touches(drawing: Diagram, link: Link, focus: Focus) -> Bool {
  match focus {
    :everything => true
    :element(element) => drawing.elements[link.from] == element
    :pigments(ids) => ids.has(drawing.pigments[link.to].id)
  }
}

// A column's rows share the drawing's height equally, so nothing has to be measured.
fn middle(row: Int, rows: Int) -> Int { (1000 * row + 500) / rows }

view Node(focus: Focus, is_lit: Bool, edit picked: Focus, edit hovered: Focus, children: view()) {
  <li class.faded={not is_lit}>
    <button
      class="plain"
      aria-pressed={@picked == focus}
      on.click={@picked = if @picked == focus { :everything } else { focus }}
      on.pointerenter={@hovered = focus}
      on.pointerleave={@hovered = :everything}
    >
      children()
    </button>
  </li>
}

view ElementNode(element: Element, verdict: Verdict, is_unexplained: Bool) {
  live standing = if is_unexplained { "unexplained" } else { verdict.name }

  <span class="element">
    <span class="words">{element.title()}<small>{@standing}</small></span>
    <span class="symbol {verdict.name}" class.unexplained={is_unexplained}>{element.symbol}</span>
  </span>
}

// This is given just its own part of the conclusions, since a large library draws hundreds.
view PigmentNode(pigment: Pigment, verdicts: List<(Element, Verdict)>, only_by_it: List<Element>) {
  <span class="pigment" class.marked={not only_by_it.is_empty()}>
    <PigmentLabel pigment={pigment}/>
    if not only_by_it.is_empty() {
      <span class="mark"><Icon name={icons.star}/>"Alone explains {names_of(only_by_it)}"</span>
    }
    <span class="symbols">
      for (element, verdict) in verdicts key element {
        <Symbol element={element} class="{verdict.name}"/>
      }
    </span>
  </span>
}
