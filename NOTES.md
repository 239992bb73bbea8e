# Notes

## Open questions
1. **Should a measurement be refused if its spot was changed while it was being entered?** Today it's accepted. A spot that has no findings can be moved with no trace, so a colleague's first finding can land at a place that they didn't mean. Their screen follows the change, but the dialog covers it. The alternative is to refuse the report, and show them the change.

## Rules that must always hold

### Who may see and do what
| Person | May |
|-|-|
| A visitor | Sign in. Joining is by invitation only |
| A newcomer, who made an account while anyone could, and hasn't been let in | Change their own password |
| An analyst | See every pigment, painting, spot and finding. Mark spots, and correct or remove their own until a colleague reports there. Report findings, and withdraw their own |
| A senior scientist | Do all that, and enter pigments and paintings, choose a painting's candidates, see its earlier photographs and put one back, correct or remove any spot, see email addresses, set their own name and those of lower rank, and invite or disable analysts, and let in or disable newcomers |
| An admin | Do all that, give roles, and set anyone's name |

### What's saved
- Nobody outside the lab sees or changes any of its work.
- Only a senior scientist or an admin changes the pigments, the paintings or a painting's candidates.
- No photograph is ever lost. One that's replaced is kept among the painting's earlier ones.
- Every pigment has at least one element, and none is given a name that reads like another's. Case, runs of spaces, ligatures, the length of a dash and invisible characters make no difference.
- Nobody is given a name that reads like someone else's, compared as pigments' names are. Invited and disabled accounts count. Twins that are already saved still load, and can be renamed.
- Nobody reports a finding under someone else's account.
- Only the analyst who reported a finding can withdraw it. Not even an admin can, so the findings of someone who has left stand for good.
- A finding is never edited or erased. A withdrawn one stays in the record, and no longer counts.
- An analyst can't repeat a finding of theirs that stands, with the same spot, element, result and instrument.
- Once anyone but its marker has reported at a spot, even if they've withdrawn since, only a senior scientist or an admin may correct it.
- A spot that has findings never changes place or description without its record showing what it was, who changed it and when. Withdrawn findings count. A save that alters nothing isn't a change.
- A spot keeps its number, and no other spot on that painting ever gets it.
- Every finding is at a spot on a painting, so a spot that has findings can't be removed.

### What's concluded at a spot
- Candidates are the lab's. Every pigment in the library is a candidate for a painting under study, until a senior scientist sets it aside for that one.
- While a painting is archived, only reporting or withdrawing a finding changes what's concluded at its spots. Its candidates and its set-aside pigments are frozen as they were when it was archived, with their names, formulas, colors and elements. Choosing its candidates is refused, and archiving it again changes nothing.
- A painting that's returned to study follows today's library, less what was set aside.
- A pigment that's removed and added again is a new one, and isn't set aside anywhere.
- An element that's reported both found and absent is undecided, however many reports each side has.
- "Not testable" opposes nothing, and rules nothing out.
- A pigment is ruled out when one of its elements is absent and nobody disputes that, and for no other reason.
- Paint may be a mixture, so finding an element never rules out the pigments that lack it.
- A found element is linked to every remaining candidate that contains it.
- A pigment is marked as alone explaining a finding when it's the only remaining candidate that contains that element. It needn't explain the others.
- A found element that no remaining candidate contains is flagged, even if a ruled-out pigment contains it.
- The suggested test is the untested element that divides the remaining candidates most evenly. One that's in all of them, or in none, is never suggested.
- If no untested element divides them but an undecided one does, the advice is to settle that dispute. It names the one that divides them most evenly, and the heavier in a tie. The page points to Raman only if neither kind divides them.
- An element that was only reported "not testable" is still untested, since another instrument may reach it. The runners-up are shown too, in case none can.

## Other rules that people will notice
- An undecided element has dashed links. It marks no pigment, and isn't flagged as unexplained.
- In the palette, a pigment "could explain a finding" only if that element isn't in dispute.
- With the whole picture in view, every pin is whole, clear of the zoom buttons, and centered on its place. Pins are smaller on a small picture. Spots that are closer than a pin's width still overlap, until the picture is enlarged.
- A spot's pin shows an unexplained element in preference to an undecided one.
- The gallery counts only the findings that stand, and counts an element once for each spot at which it's undecided or unexplained.
- If two tests divide the candidates equally, one that no instrument has failed on comes first, and then the heavier element.
- A mixture is of the fewest pigments that between them contain every found element that can be explained. Three are listed, and the rest are counted. If the search is too long, the page says so.
- An analyst's own findings can oppose each other.
- Withdrawing can't be undone, but the analyst can report the same thing again.
- An absence that's too light for the instrument gets a warning, and still counts. "Mark the rest absent" marks such elements not testable, and leaves those that the analyst has already reported from that instrument. It goes by the instrument that's chosen when the measurement is reported.
- An unsent measurement, spot, pigment or label stays on the device through a reload, Back or Escape. Cancel erases it, and so does signing out.
- A painting is never removed. An archived one is off the first screen, and says that its candidates are frozen. It still takes spots, findings, a new label and a new photograph.
- Returning a painting to study asks first, since its frozen candidates aren't kept. Archiving it later freezes that day's library.
- A painting that the first release archived is frozen as it stands when this one first starts.
- The spreadsheet has each spot's present description. The changes to a spot are on its own page.
- Spots are numbered by the app, in the order that they're marked.
- A photograph is a JPEG, PNG, GIF or WebP of up to 15 MB. The page refuses a file that the browser can't draw, and asks before it replaces a photograph, even with an earlier one. Each spot then stays at the same share of its width and height.
- A person's new name shows on all of their earlier work. Canceling an invitation frees its name.
- The admin whom ADMIN_EMAIL adds is named "Admin", or if that's taken, "Admin 2" and so on.
- The example's findings are in the name of whoever loads it.
- The library's search matches any part of a name, a formula or an element, so "As" also finds potassium.
