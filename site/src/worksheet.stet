// The draft in which an unsent measurement stays on the device.
//
// The dialog offers an instrument and a layer. As presets, those would hold the draft back whenever
// the page had come to offer others. So it shows what it offers until the first entry, and every
// entry keeps all that's shown. layer_forms.stet does the same for a new layer's position.
import editing { Draft }
import ../../share/instruments { Instrument }
import ../../share/marks { Marks }
import ../../share/reasoning { Outcome }
import ../../src/state { Note }
import ./marking { Marking }
import ./target { Target }

// Devices have stored these fields by their names and types, so changing one strands unsent work.
// `target` is none until the first entry.
pub data Worksheet {
  instrument: Instrument,
  brush: Outcome = :found,
  marks: Marks,
  note: Note,
  target: Target? = none,
}

pub fn shown(draft: Draft<Worksheet>, offered: Marking) -> Marking {
  brush = draft.brush.value() else panic("only outcomes are kept")
  marks = draft.marks.value() else panic("marks are kept whole")
  target = draft.target.value() else return Marking { ..offered, brush, marks }
  instrument = draft.instrument.value() else panic("only instruments are kept")
  Marking { instrument, target, brush, marks }
}

// Nothing else writes to the draft, apart from the note's field.
pub fn keep(edit draft: Draft<Worksheet>, marking: Marking) {
  Marking { instrument, target, brush, marks } = marking
  draft.instrument.set(instrument)
  draft.target.set(target)
  draft.brush.set(brush)
  draft.marks.set(marks)
}
