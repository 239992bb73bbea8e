# Reviews

## 2027-01-09, at 79b6994

I found two bugs. Neither loses saved work. The examples use TICKET.md's library, and its spot 1, with Paint over Ground.

### Bugs

**1. Two names that differ only in the kind of apostrophe are both accepted, and the twin takes away a pigment's mark.**
- Input: Sam adds `Scheele's green` (Cu, As), and Bo finds arsenic. The pigment is marked as alone explaining it. Sam then adds `Scheele’s green` (Cu, As), with the curly apostrophe (U+2019) that an article or a phone's keyboard gives.
- Right answer: the second is refused. NOTES.md says that no pigment "is given a name that reads like another's". Its list of what makes no difference doesn't name apostrophes, but I couldn't tell these two apart on the page.
- What it did: it saved both. The drawing has two rows that look the same, arsenic's links say "One of several", nothing is marked, and "Test next" counts the pigment twice. There's no warning.
- The built server also accepted an invitation for `Sam O’Neil` beside the account `Sam O'Neil`, and the layers `Artist's varnish` and `Artist’s varnish` at one spot. It accepted `Lead−tin yellow` with a minus sign (U+2212) beside `Lead-tin yellow`, `Smаlt` with a Cyrillic а beside `Smalt`, and a pigment whose whole name is an invisible soft hyphen (U+00AD).

**2. Cancel doesn't erase an unsent measurement if the analyst last reported with an instrument other than XRF.**
- Input: Bo reports a measurement by SEM-EDS. He presses "Report findings" again, there or at the next spot, and it starts on SEM-EDS. He marks copper, reloads the page, presses Cancel, and reloads again.
- Right answer: the measurement is gone, and no dialog opens. NOTES.md says that an unsent measurement stays through a reload, and that "Cancel erases it".
- What it did: after the first reload, the dialog opens on XRF with "0 elements marked". A bar says "You typed this earlier", without showing the marks. Cancel closes the dialog and leaves the measurement on the device, so the dialog opens by itself again after a reload, or on coming back to that spot. "Continue here" does bring back the marks and the instrument.
- "Add a layer" does the same. Type a name, press Escape, have a colleague add a layer at the bottom, open the dialog again, and press Cancel. The draft is still on the device.

### For the owner to decide
I saw each of these. They follow the written rules, or no rule covers them, but they could hurt someone.
1. **A measurement that was reported in the wrong layer can arrive incomplete when it's moved.** Bo finds lead and copper in Paint. He then marks the ground's lead and calcium, with Paint still chosen by mistake. The dialog says that lead "won't be repeated", and saves only calcium. He moves that measurement to Ground. Lead is untested there, Lead white isn't marked, and the move says nothing of it.
2. **The whole spot can mark a pigment that's ruled out of the only layer where its element was found.** Bo finds mercury in Paint, and reports sulfur absent there. Paint rules out Vermilion and flags mercury, but the whole spot says that Vermilion alone explains mercury. The painting's list shows "Vermilion", starred, beside "Unexplained: mercury".
3. **A move gives none of the report dialog's warnings.** Bo finds lead for the whole spot. In Paint he finds copper and presses "Mark the rest absent", and then he moves that to the whole spot. It disputes his own lead, and rules Chalk, Gypsum and Vermilion out of Ground too. The question names only the two places.
4. **Withdrawing from a screen that has missed a move does nothing, and gives no message.** Bo presses "Withdraw all" on a device that's offline, moves the measurement on another, and confirms on the first as it reconnects. The findings stand in the new place. The record does show them.
5. **Nobody can move or withdraw the measurements of someone who has left.** A disabled analyst's whole-spot absence of sulfur goes on ruling Gypsum and Vermilion out of every layer. So their cross-sections from before there were layers can't be moved to the right one.
6. **Renaming people leaves no trace in the record.** Sam renames Ann "X", and Bo "Ann". The record and the spreadsheet then give Bo's earlier finding as Ann's.
7. **Removing a spot loses the marks of a colleague who is still entering its first measurement.** Their page says that the spot has been removed, and keeps only the note.
8. **A layer can be named "Whole spot".** "Move to…" then lists "Whole spot" twice.
9. **Returning a painting to study discards its frozen candidates for good.** A pigment that has since left the library was gone when I archived it again. The page does ask first.

### What I tried that held
- **On the built server:** moves by a senior scientist, an admin and a visitor, and eight moves of one measurement at once, of which one was saved. I killed it four times during a run of moves, and every answered move was there, whole. I also tried invitations over a higher rank or a taken address, and formulas and line breaks in the spreadsheet.
- **In Chromium:** photographs that are cut short, rotated, very wide, exactly 15 MB or a byte over, and placing a spot while zoomed.
- **In scenes:** Back, or a removed layer, while a move is being asked about, and a move at a phone's width. Also a lost reply followed by a reload, drafts on two paintings, a sign-out in another tab, a note of 501 characters, and bad addresses.
- **At size:** with about 100 paintings and 317,000 findings, the gallery's query took 0.3 s. A painting with 100 spots of five layers each took 4 s to draw.
- I didn't try an upgrade from an earlier release, or a real mail relay.

## 2027-01-09, a second review, at 472ccf8

I looked where the review above didn't, and found three more bugs. None loses saved work. The code hasn't changed since that review, so its two bugs are still open.

### Bugs

**1. An unsent measurement is erased if the analyst's session runs out, though they never signed out.**
- Input: Bo signed in just under 30 days ago, which is as long as a session lasts. He presses "Report findings", marks lead, presses "Mark the rest absent", and types the note "Section 4". Two hours later he reloads the page, or opens it again after closing the tab, and signs in as himself.
- Right answer: the measurement is there. NOTES.md says that it "stays on the device through a reload", and that Cancel or signing out erases it. He did neither. If the owner wants it erased on a shared computer, NOTES.md should say so.
- What it did: the marks and the note are gone from the device. The page says only "Your last change may not have been saved before you left. Please check."
- The same happens if he changes his password on another device. It's kept if he signs in at "Your session has ended" without reloading, and erased if he presses "Continue as a visitor" there first.

**2. Of two photographs chosen in turn, the painting ends up with the one that was chosen first.**
- Input: on a link that sends 1 MB a second, Sam replaces a painting's photograph with a 14 MB file. Two seconds later he sees that it's the wrong one, chooses a small file, and confirms "Replace" again.
- Right answer: the painting has the small one, which was his last choice. NOTES.md says that the page "asks before it replaces a photograph", and nobody agreed to replace that one.
- What it did: it saved the small one at once. When the 14 MB file had arrived, that took its place, with no question or message, and the pins were on the wrong picture. The small one is among the earlier photographs.
- Likewise, while Sam's first photograph of a painting is still being sent, an admin adds one. Sam's then replaces it, and nobody is asked.

**3. When two people change a pigment's elements, the choice between their edits is garbled, and on a phone it's out of sight.**
- Input: Sam and an admin both open "Edit Chalk". The admin adds carbon and saves. Sam adds magnesium and saves.
- Right answer: Sam can read what changed, and choose whose elements to keep, as he can for a spot's place.
- What it did: it refused the save, and said to "check it and try again", but Save alone is refused again. "Keep mine" and "Use theirs" are under uranium's tile, in a column one tile wide that begins "This / chang / ed". At 390 pixels they're below the visible part of the table's own scrolling box. Nothing says what the admin changed, and "Keep mine" drops the carbon.

### For the owner to decide
I saw each of these. They follow the written rules, or no rule covers them.
1. **"Add the common pigments" brings back any that the lab has renamed or removed, without asking or naming them.** In the example, Sam renames Lead-tin yellow "Lead-tin yellow (type I)", removes Titanium white, and presses it. The page says "Added 2 pigments." Spot 1 loses its mark to the twin. Titanium white had been set aside as too late for the painting, and is now starred at spot 5, where titanium is no longer flagged.
2. **A disabled admin's invitations still work.** An admin invites a second address of their own as an admin, and is then disabled. The link still makes that address an admin.
3. **An invitation that bounces looks like one that was delivered.** The invitation is accepted as usual, and only the server's log says that the relay refused it.
4. **Over plain http, as README.md allows on a local network, a browser's tabs share one unsent measurement.** Opening that spot in a second tab opens the dialog there too, and its Cancel erases the marks in the first.
5. **Over plain http, about six windows in view at once stall the app.** The sixth new window took 18 s to open, and with nine, a report took 20 s. Tabs in the background caused no delay, though I tried those only on the loopback address.
6. **The library's search doesn't find a formula as people type it.** "CaCO3" finds nothing, since Chalk's is "CaCO₃".

### What I tried that held
- **Upgrades:** I built four earlier versions, and started this one on each one's data, with a page open in Chromium. The spreadsheet's rows and an archived painting's photograph and candidates came through. So did an unsent measurement, apart from in the earliest, which kept no drafts.
- **Mail, through a small relay of my own:** refused, deferred and odd addresses among good ones, and a kill while the relay was down. Also inviting again, an expired link, a disabled invitee, an ADMIN_EMAIL that a member already has, and an invitation under `stet run --watch`.
- **In Chromium:** Escape, Cancel and Back during a slow report, leaving the screen during an upload, and a colleague signing in over an ended session. Also the palette as layers are added, panning while marking a spot, and a move among 20 layers on a phone.
- **In scenes:** two people moving one spot, a position removed under "Add a layer", the library changing while a removal is asked about, and earlier photographs after four months and three restarts.
- **At size:** with 400 pigments and 40 spots of four layers, the painting's page came up in 1.5 s.
- I didn't try a backup, since `stet deploy docker` needs a tool that this copy of Stet lacks, or mail over TLS.
