# Notes

## Open questions
None.

## Rules that must always hold

### Who may see and do what
| Person | May |
|-|-|
| A visitor | Sign in. Joining is by invitation only |
| A newcomer, who made an account while anyone could, and hasn't been let in | Change their own password |
| An analyst | See every pigment, painting, spot, layer and finding. Mark spots and add layers, and change or remove their own until a colleague reports there. Report findings, and withdraw or move their own |
| A senior scientist | Do all that, and enter pigments and paintings, choose a painting's candidates, see its earlier photographs and put one back, change or remove any spot or layer, see email addresses, set their own name and those of lower rank, and invite or disable analysts, and let in or disable newcomers |
| An admin | Do all that, give roles, and set anyone's name |

### What's saved
- Nobody outside the lab sees or changes any of its work.
- Only a senior scientist or an admin changes the pigments, the paintings or a painting's candidates.
- No photograph is ever lost. One that's replaced is kept among the painting's earlier ones.
- No photograph is replaced unless somebody agreed to replace that very one. A new photograph, or one that's put back, is refused, with the reason, if the painting has been given another since its sender chose it.
- Every pigment has at least one element, and none is given a name that reads like another's. Case, runs of spaces, ligatures, the length of a dash and invisible characters make no difference. All apostrophes (' ’ ‘ ʼ ´ `) count as the same, and so do straight and curly double quotation marks. The minus sign counts as a dash.
- A name with nothing visible is blank, and no pigment, person or layer is given one. That goes for a painting's title and a spot's description too.
- Twins and blank names that are already saved still load and work, and can be renamed, but not back.
- Nobody is given a name that reads like someone else's, compared as pigments' names are. Invited and disabled accounts count.
- "Add the common pigments" adds only those that were listed, left ticked and confirmed. It first lists the ones whose names aren't in the library, and says that they become candidates for every painting under study. "Load an example" adds them all without asking.
- Nobody reports a finding under someone else's account.
- Only the analyst who reported a finding can withdraw it. Not even an admin can, so the findings of someone who has left stand for good.
- A finding is never edited or erased. A withdrawn one stays in the record, and no longer counts.
- An analyst can't repeat a finding of theirs that stands, with the same spot, layer, element, result and instrument. The whole spot counts as a layer of its own for that.
- Once anyone but its marker has reported at a spot, even if they've withdrawn since, only a senior scientist or an admin may correct it.
- A spot that has findings never changes place or description without its record showing what it was, who changed it and when. Withdrawn findings count. A save that alters nothing isn't a change.
- A spot keeps its number, and no other spot on that painting ever gets it.
- Every finding is at a spot on a painting, so a spot that has findings can't be removed.
- A measurement is of one layer or of the whole spot, and a finding never changes layer. A layer's findings are its spot's too, under all of the rules above.
- Moving a measurement withdraws its findings that still stand, and reports each again in another of that spot's layers or in the whole spot, with the same element, result, instrument and note. Those make one new measurement, dated at the move.
- A move is saved whole or not at all. Once it's saved, every result that stood in the measurement stands in the new place.
- Nobody moves a colleague's measurement, not even an admin.
- A move is refused, with the reason, if nothing in the measurement stands, if it's already in that place, or if the layer isn't there.
- A move that would repeat a finding is refused whole, and names the elements.
- A spot has up to 20 layers, from the surface down. One can be inserted anywhere, and none is reordered.
- A layer's name has up to 100 characters, isn't blank, and doesn't read like another's at that spot, compared as pigments' names are.
- A layer is renamed or removed under the rules for spots, going by its own findings, with whoever added it as its marker. So one that has findings isn't removed, and the spot's record shows each name that it has had since.
- A measurement is refused if its spot was corrected, or its layer renamed or removed, while its dialog was open. The dialog says what changed, and keeps the marks. A move is refused likewise, if the spot or the layer that it's going to changed while the page was asking.

### Unsent work
- After Cancel, nothing that was entered in that dialog is left on the device.
- Unsent work may be erased once a sign-in has expired or been ended from elsewhere, since the lab's computers are shared.

### What's concluded at a spot
- Candidates are the lab's. Every pigment in the library is a candidate for a painting under study, until a senior scientist sets it aside for that one.
- While a painting is archived, only reporting, withdrawing or moving findings changes what's concluded at its spots. Its candidates and its set-aside pigments are frozen as they were when it was archived, with their names, formulas, colors and elements. Choosing its candidates is refused, and archiving it again changes nothing.
- A painting that's returned to study follows today's library, less what was set aside.
- A pigment that's removed and added again is a new one, and isn't set aside anywhere.
- A "found" in a layer is opposed by an "absent" in that layer or for the whole spot. A "found" for the whole spot is opposed only by an "absent" for the whole spot. One report opposes any number.
- In the whole spot every "found" counts, including the layers'. An element is found if any is unopposed, and undecided if all are opposed. With none, it's absent only if it's reported absent for the whole spot.
- In a layer only its own "found" counts, and gives found or undecided likewise. With none, an element is absent if it's reported absent there, or concluded absent in the whole spot.
- So an absence in one layer rules out nothing, and opposes no finding, outside that layer. If every finding is true, nothing is undecided, and no pigment is ruled out of a layer or spot that holds it.
- At a spot without layers, an element is undecided exactly when it's reported both found and absent.
- "Not testable" opposes nothing, rules nothing out, and counts only where it was reported.
- Once any layer has a finding that stands, each element that's found in the whole spot, and has no standing "found" in any layer, is listed as not placed in a layer.
- If an element is found in some layer, and is unexplained in every layer where it's found, the whole spot flags it too, naming those layers. There it marks no pigment, its links are ordinary ones, and the mixtures leave it out. Nothing more is ruled out. A layer where it's undecided doesn't count, and finding it for the whole spot as well makes no difference.
- So if an element is found in any layer, the whole spot marks a pigment for it only if some layer does too.
- Apart from that, the rest of these rules hold for the whole spot and for each layer, each by itself.
- A pigment is ruled out when one of its elements is concluded absent, and for no other reason.
- Paint may be a mixture, so finding an element never rules out the pigments that lack it.
- A found element is linked to every remaining candidate that contains it.
- A pigment is marked as alone explaining a finding when it's the only remaining candidate that contains that element. It needn't explain the others.
- A found element that no remaining candidate contains is flagged, even if a ruled-out pigment contains it.
- The suggested test is the untested element that divides the remaining candidates most evenly. One that's in all of them, or in none, is never suggested.
- If no untested element divides them but an undecided one does, the advice is to settle that dispute. It names the one that divides them most evenly, and the heavier in a tie. The page points to Raman only if neither kind divides them.
- An element that was only reported "not testable" is still untested, since another instrument may reach it. The runners-up are shown too, in case none can.

## Other rules that people will notice
- An undecided element has dashed links. It marks no pigment, and isn't flagged as unexplained.
- In the palette, a pigment "could explain a finding" only if that element isn't in dispute.
- With the whole picture in view, every pin is whole, clear of the zoom buttons, and centered on its place. Pins are smaller on a small picture. Spots that are closer than a pin's width still overlap, until the picture is enlarged.
- Pins, the list of spots and the gallery take in what's undecided or unexplained in the whole spot or in any layer. A pin shows an unexplained element in preference to an undecided one.
- At a spot that has layers, the list of spots says which layers each warning is of. It names the whole spot only for a warning that no layer has.
- A flag that the whole spot takes from its layers gives each layer's reasons, and offers a set-aside pigment only if one of them would keep it.
- The gallery counts only the findings that stand. It counts an element once for each spot at which it's undecided, and once for each at which it's unexplained.
- The palette has a column for each layer, after its spot's.
- At a spot that has layers, a dispute's warning and the record say which layer each finding is of. A warning names only the findings that bear on what's being viewed.
- A new layer goes directly under the one that's chosen, or on the surface. A removed layer's name is free again, and it doesn't count toward the 20.
- A spot that has no findings can be removed even if a colleague has given it layers.
- The report dialog starts on what's being viewed, unless there's an unsent measurement, which keeps its own layer. Choosing another layer keeps the marks.
- A change to the spot or the layer refuses a measurement once, even if it has been changed back, or the measurement has waited unsent through a reload, Back or Escape. If the layer was removed, it's refused until another or the whole spot is chosen.
- If two tests divide the candidates equally, one that no instrument has failed on comes first, and then the heavier element.
- A mixture is of the fewest pigments that between them contain every found element that isn't flagged. Three are listed, and the rest are counted. If the search is too long, the page says so.
- The page asks before a move, naming both places. It offers none if nothing in the measurement stands, or at a spot without layers.
- A move takes whatever stands when it's saved, so a finding that was withdrawn in another tab meanwhile stays behind.
- The record says where a measurement was last moved from, by that layer's present name. The spreadsheet just has the old rows as withdrawn, and the new ones.
- An analyst's own findings can oppose each other.
- Withdrawing can't be undone, but the analyst can report the same thing again.
- An absence that's too light for the instrument gets a warning, and still counts. "Mark the rest absent" marks such elements not testable, and leaves those that the analyst has already reported for that choice from that instrument. For the whole spot, it also leaves those that they've found with it in any layer. It goes by the instrument and the layer that are chosen when the measurement is reported.
- An unsent measurement, spot, layer, pigment, choice of common pigments or label stays on the device through a reload, Back or Escape. Cancel erases it, and so does signing out.
- A dialog comes back as it was left, whatever has changed meanwhile. That includes a measurement's instrument and the chosen one of Found, Absent and Not testable, and a new layer's position.
- Cancel also erases what closed tabs left in that dialog, but not what another open tab has in its own.
- A painting is never removed. An archived one is off the first screen, and says that its candidates are frozen. It still takes spots, layers, findings, a new label and a new photograph.
- Returning a painting to study asks first, since its frozen candidates aren't kept. Archiving it later freezes that day's library.
- A painting that the first release archived is frozen as it stands when this one first starts.
- The spreadsheet has each spot's present description, and in its last column each layer's present name, which is empty for the whole spot. The changes to those are on the spot's own page.
- Spots are numbered by the app, in the order that they're marked.
- A photograph is a JPEG, PNG, GIF or WebP of up to 15 MB. The page refuses a file that the browser can't draw, and asks before it replaces a photograph, even with an earlier one. Each spot then stays at the same share of its width and height.
- A photograph is chosen against the one that's on the sender's screen at that moment. Of two that are on their way at once, even from one person, the first to arrive is saved and the other is refused. Putting one back counts as giving the painting another.
- A person's new name shows on all of their earlier work. Canceling an invitation frees its name.
- The admin whom ADMIN_EMAIL adds is named "Admin", or if that's taken, "Admin 2" and so on.
- "Test next" writes out the name of each pigment on either side.
- The list of common pigments doesn't change while it's open. One that a colleague enters meanwhile is left as they entered it.
- The example's findings and layers are in the name of whoever loads it.
- The library's search matches any part of a name, a formula or an element, so "As" also finds potassium.
