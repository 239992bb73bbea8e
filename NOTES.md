# Notes

## Open questions
None.

## Rules that must always hold
A *place* is one of a spot's layers, or the whole spot. A finding *stands* until it's withdrawn.

### Who may see and do what
Nobody outside the lab sees or changes any of its work.

| Person | May |
|-|-|
| A visitor | Sign in. Joining is by invitation only |
| A newcomer, who made an account while anyone could, and hasn't been let in | Change their own password |
| An analyst | See every pigment, painting, spot, layer and finding. Mark spots and add layers, and change or remove their own until a colleague has reported there, even if that's since been withdrawn. Report findings in their own name, and withdraw or move their own |
| A senior scientist | Do all that, and enter pigments and paintings, choose a painting's candidates, see its earlier photographs and put one back, change or remove any spot or layer, see email addresses, set their own name and those of lower rank, and invite or disable analysts, and let in or disable newcomers |
| An admin | Do all that, give roles, and set anyone's name. Not even an admin reports, withdraws or moves a finding for someone else |

### What's saved
- **Names.** No pigment is given a name that reads like another's, no person like another account's, even an invited or disabled one, and no layer like another's at its spot. Case, runs of spaces, ligatures, invisible characters and the kind of dash, minus sign, apostrophe (' ’ ‘ ʼ ´ `) or double quotation mark make no difference. None of those names, and no painting's title or spot's description, is left with nothing visible. Twins and blanks that are already saved still load and work, and can be renamed, but not back.
- **Pigments.** Every pigment has at least one element. "Add the common pigments" lists those whose names aren't in the library, says that they become candidates for every painting under study, and adds only those that were left ticked and confirmed.
- **Photographs.** None is ever lost, and none is replaced unless somebody agreed to replace that very one, which is the one on their screen when they chose. So a new photograph, or an earlier one that's put back, is refused with the reason if the painting has been given another since, even by the same person, or by putting one back.
- **Spots.** A spot keeps its number, which no other on that painting ever gets. Once it has findings, even withdrawn ones, it can't be removed, and its record shows each change of position or description, with what it was, who changed it and when. A save that alters nothing isn't a change.
- **Layers.** A spot has up to 20, from the surface down, each with a name of up to 100 characters. One can be inserted anywhere, and none is reordered. A layer is renamed or removed under the rules for spots, going by its own findings, which are its spot's too.
- **Findings.** Every finding is of one place on a painting, as is the rest of its measurement. It's never edited or erased, and a withdrawn one stays in the record but no longer counts. An analyst can't repeat one of theirs that stands, with the same place, element, result and instrument.
- **Moves.** Moving a measurement withdraws whatever stands in it when the move is saved, and reports that again at another of the spot's places, as one new measurement that's dated at the move, with the same elements, results, instrument and note. It's saved whole or not at all. It's refused, with the reason, if nothing stands, if the place is the same or isn't there, or if it would repeat findings, whose elements are then named.
- **Changes meanwhile.** A measurement or a move is refused once if its spot was corrected, or the layer that it's going to was renamed, since it was begun. That's so even if the change was undone, or the measurement waited unsent. If the layer was removed, it's refused until another place is chosen. The report dialog says what changed, and keeps the marks.

### Unsent work
- An unsent measurement, spot, layer, pigment, choice of common pigments or label stays on the device through a reload, Back or Escape. Its dialog comes back as it was left, whatever has changed meanwhile, down to the instrument, the layer, the chosen one of Found, Absent and Not testable, and a new layer's position.
- Cancel leaves nothing of that dialog's on the device, even from closed tabs, apart from what another open tab has in its own. Signing out erases all unsent work. So may a sign-in that has expired or been ended from elsewhere, since the lab's computers are shared.

### What's concluded
- Every pigment in the library is a candidate for a painting under study, until a senior scientist sets it aside for that one. A pigment that's removed and added again is a new one, and isn't set aside anywhere.
- While a painting is archived, only its findings change what's concluded there. Its candidates and set-aside pigments are frozen as they were when it was archived, with their names, formulas, colors and elements. Choosing its candidates is refused, and archiving it again changes nothing. Once it's returned to study, it follows today's library, less what was set aside.
- A "found" is opposed by an "absent" at the same place, or for the whole spot. One report opposes any number, even its own analyst's. "Not testable" opposes nothing, rules nothing out, and counts only where it was reported.
- A layer counts only its own "found", and the whole spot counts the layers' too. An element is found if any of those is unopposed, and undecided if all are opposed. With none, it's absent if it's reported absent at that place, or concluded absent in the whole spot.
- So an absence in one layer rules out nothing, and opposes no finding, outside that layer. If every finding is true, nothing is undecided, and no pigment is ruled out of a place that holds it.
- Once any layer has a finding that stands, each element that's found in the whole spot, and has no standing "found" in any layer, is listed as not placed in a layer.
- At each place, a pigment is ruled out when one of its elements is concluded absent, and for no other reason, since paint may be a mixture.
- A found element is linked to every remaining candidate that contains it. If there's just one, that's marked as alone explaining it, and needn't explain the others. If there's none, the element is flagged, even if a ruled-out pigment contains it.
- The whole spot also flags an element that's found in some layer and unexplained in every layer where it's found, and names those layers. A layer where it's undecided doesn't count, and finding it for the whole spot as well makes no difference. There it marks no pigment, its links are ordinary ones, and nothing more is ruled out. So for an element that's found in any layer, the whole spot marks a pigment only if some layer does too.
- The suggested test is the untested element that divides the remaining candidates most evenly, and never one that's in all or none of them. One that was only reported "not testable" is still untested. In a tie, one that no instrument has failed on comes first, and then the heavier. The runners-up are shown too.
- If no untested element divides them but an undecided one does, the advice is to settle the dispute that divides them most evenly, and the heavier in a tie. The page points to Raman only if neither kind divides them.

## Other rules that people will notice

### At a spot
- An undecided element has dashed links. It marks no pigment, isn't flagged, and doesn't make a pigment one that "could explain a finding" in the palette.
- A warning names only the findings that bear on the place that's viewed. At a spot that has layers, it and the record say which place each finding is of.
- A flag that the whole spot takes from its layers gives each layer's reasons, and offers a set-aside pigment only if one of them would keep it.
- A mixture is of the fewest pigments that between them contain every found element that isn't flagged. Three are listed, and the rest are counted. If the search is too long, the page says so.
- "Test next" writes out the name of each pigment on either side.
- A new layer goes directly under the one that's chosen, or on the surface. A removed layer's name is free again, and it doesn't count toward the 20.
- A spot that has no findings can be removed even if a colleague has given it layers.
- The report dialog starts on the place that's viewed. Choosing another keeps the marks.
- An absence that's too light for the instrument gets a warning, and still counts. "Mark the rest absent" marks such elements not testable, and leaves those that the analyst has already reported at that place from that instrument. For the whole spot, it also leaves those that they've found with it in any layer. It goes by the instrument and the place that are chosen when the measurement is reported.
- Withdrawing can't be undone, but the analyst can report the same thing again.
- The page asks before a move, naming both places, and offers none if nothing in the measurement stands or the spot has no layers. The record says where a measurement was last moved from, by that layer's present name.

### On a painting
- Spots are numbered by the app, in the order that they're marked.
- With the whole picture in view, every pin is whole, clear of the zoom buttons, and centered on its position. Pins are smaller on a small picture. Spots that are closer than a pin's width overlap until the picture is enlarged.
- Pins, the list of spots and the gallery take in what's undecided or unexplained at any place. A pin shows an unexplained element in preference to an undecided one. The list says which layers each warning is of, and names the whole spot only for a warning that no layer has. The gallery counts the findings that stand, and counts an element once for each spot at which it's undecided, and once for each at which it's unexplained.
- The palette has a column for each layer, after its spot's.
- The spreadsheet has each spot's present description, and in its last column each layer's present name, which is empty for the whole spot. A move shows there as withdrawn rows and new ones.
- A photograph is a JPEG, PNG, GIF or WebP of up to 15 MB. The page refuses a file that the browser can't draw. When a photograph is replaced, each spot stays at the same share of its width and height.
- A painting is never removed. An archived one is off the first screen, says that its candidates are frozen, and takes every other change. Returning it to study asks first, since its frozen candidates aren't kept. One that the first release archived is frozen as it stands when a later release first starts.

### People and the library
- A person's new name shows on all of their earlier work. Canceling an invitation frees its name.
- The admin whom ADMIN_EMAIL adds is named "Admin", or if that's taken, "Admin 2" and so on.
- The list of common pigments doesn't change while it's open. One that a colleague enters meanwhile is left as they entered it.
- The example's findings and layers are in the name of whoever loads it.
- The library's search matches any part of a name, a formula or an element, so "As" also finds potassium.
