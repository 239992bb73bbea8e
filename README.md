# Pigments Still in Question

A web app for a museum's lab, written in Stet. Analysts pool the elements that their instruments found at numbered spots on a painting. For each spot, it links those findings to the pigments that could explain them, marks a pigment that alone explains one, flags what nothing explains, lists the simplest mixtures that fit, and suggests the element to test next. A spot can be given layers, as a cross-section shows them, and all of that is then worked out for each layer too. An analyst can move a measurement of their own to another layer, or to the whole spot. NOTES.md has the rules.

## Starting it

    ADMIN_EMAIL=you@example.com ADMIN_PASSWORD=… stet run --watch

Open http://127.0.0.1:8081 and sign in as that admin. **Load an example** adds an invented painting and 29 common pigments. Colleagues join by invitation only, which you send from People. `stet run` prints the mail that it would send. The server also starts with no settings, but then nobody can sign in or be invited.

Admins can demote or disable each other. `stet test` runs the tests, which need Node 22.15 or later and Chromium, and `stet prove` proves the claims.

- share/ has the reasoning, as pure functions. Start with reasoning.stet, and then strata.stet, which picks the findings that bear on each layer.
- src/ is the server. state.stet has the saved data and its rules, and access.stet says who may see and do what.
- site/ is the page, which starts in site/src/app.stet.

## What's proved
The proofs are of what the server saves and answers, and of the reasoning. What the page shows, and what it sends when you press a button, is only tested. Below, a finding "stands" until it's withdrawn.

For every change to the saved data, including any kind that's added later (src/state.stet):
- Nobody reports a finding under another's account, and only its own analyst can withdraw it. The name beside a finding is that account's present one, which a senior scientist can change.
- No finding or withdrawal is ever edited or erased, so no finding changes layer. The painting's label and photograph can still change.
- A spot that has findings never changes place or description without a correction being saved, which says what it was, who changed it and when. No correction is made up, edited or erased.
- The same goes for the name of a layer that has findings.
- Every change to a spot's place or description, or to a layer's name, raises its revision. That's a count by which the server can tell that someone was working from an older version.
- Archiving a painting freezes the library as it stands. While it stays archived, neither that nor what's set aside for it changes. Freezing those that the first release archived is only tested.
- A painting keeps every photograph that it has had, as its present one or among the earlier ones.
- No analyst repeats a finding of theirs that stands, at the same spot, for the same layer or again for the whole spot, and from the same instrument.
- Only a senior scientist or an admin changes pigments and paintings, or sets a name, apart from the one that a new account gives itself. Nobody outside the lab changes spots, layers or findings.
- Only whoever marked a spot, a senior scientist or an admin changes it, and an analyst can't once anyone else has reported there. A removed spot's number isn't used again.
- Only whoever added a layer, a senior scientist or an admin changes it, and an analyst can't once anyone else has reported in it. Its saved place in the stack never changes, and its number isn't used again.
- Every finding is at a spot, and in one of that spot's layers if in any. Every layer is at a spot, and every spot is on a painting. A spot or a layer that has findings isn't removed.

For reporting, withdrawing, moving and choosing pigments:
- A measurement is accepted exactly when it's from one of the lab's people, its spot and layer are there, it gives their present revisions, and it repeats nothing.
- A measurement adds just the findings that were sent, in the layer that was sent, and withdraws none. The dialog doesn't send a mark that would be a repeat, so such a mark isn't part of the measurement, and doesn't move with it.
- A withdrawal is accepted exactly when it's from one of the lab's people, and of their own findings. It withdraws those and no others. So withdrawing a finding that has since been moved is accepted, and leaves it standing in its new place.
- One of the lab's people can move a measurement exactly when it's their own, something in it stands, the new place is there and isn't the old one, they give the present revisions of the spot and that layer, and it would repeat nothing. A move that's refused changes nothing.
- A move withdraws just the findings that stood in the measurement, and reports just those again in the new place. Each keeps its analyst, element, result, instrument and note, is dated at the move, and has the place that it came from. So no result is lost, and no colleague's finding is touched.
- Setting a pigment aside, or bringing it back, affects just that pigment on that painting. A new label, a new photograph and archiving leave what's set aside alone.
- Entering or editing a pigment changes no other.
- Adding the common pigments adds none whose name wasn't sent, and changes or removes none. That it adds all of those that are still missing is only tested.
- A photograph is saved or put back only if the call names the painting's present one, or says rightly that there's none. It changes no other painting. That the page names the one that its sender saw is only tested, and so is that one that has gone and been put back counts as another.

For what the server gives the page (src/studies.stet and src/privacy.stet):
- A painting comes with each of its spots that hasn't been removed. Each spot has just its layers that haven't been removed, and just its own findings that stand, each in its own layer. That the spots come with the right places and descriptions, and the layers with the right names and in order, is only tested. So are the spot's record, which lists who reported what, and the spreadsheet.
- Its candidates are the library, less what's set aside for it. For an archived painting that's its frozen library, whatever today's has. That none is listed twice is only tested.
- The gallery has just the paintings that are under study, or just the archived ones. Their counts of spots, of findings that stand, and of undecided and unexplained elements are right. Those take in every layer, and count an element once per spot for each.
- Someone who hasn't been let in is refused the library, the gallery, a painting, and a spot's findings, corrections and layers' earlier names, in the same words whatever is saved. That they're refused the spreadsheet and the photographs is only tested.

For a spot's layers, whatever its findings (share/strata.stet):
- In the whole spot and in each layer, an element is found, undecided, absent, not testable or untested exactly as NOTES.md says. So is the list of what's not placed in a layer.
- An absence in one layer changes no other layer's conclusions. It makes nothing absent in the whole spot, and an element that has an unopposed "found" outside that layer stays found there.
- If every finding is true, and the library has each pigment's elements right, nothing is undecided, and no pigment is ruled out of a layer or a spot that holds it, even if some layers are unlisted.
- A spot that has no findings in any layer is worked out as it was before there were layers.
- A layer flags a found element exactly when none of its remaining candidates contains it. The whole spot does too, and also flags just the elements that are found in some layer, and unexplained in every layer where they're found.
- If an element is found in any layer, the whole spot marks a pigment for it only if some layer marks that pigment for it too. That supposes that no candidate is listed twice.
- The color of a spot's pin follows from what's undecided or unexplained in the whole spot or in any layer.

For what's concluded about pigments, whatever the findings and candidates (share/). These hold for the whole spot and for each layer, given its findings and its flags. The whole spot can still mark a pigment that one layer rules out, as when another layer has it.
- An element is undecided, and is listed for a warning, exactly when the findings that bear on that place have it both found and absent.
- A pigment is ruled out exactly when one of its elements is absent and nobody disputes that. So a further "found" or "not testable" never rules one out.
- A pigment alone explains a found element exactly when it's the only remaining candidate that contains it, and the element isn't flagged.
- The drawing has one link from each found or undecided element to each remaining candidate that contains it, and no other links. Each is of the right kind: the only explanation, an ordinary one, or undecided. A flagged element's are ordinary.
- A pigment's standing in the palette follows from those rules.
- No untested element divides the remaining candidates more evenly than the one that's suggested, and there's a suggestion whenever any divides them. Ties go as NOTES.md says, among the runners-up too.
- If no untested element divides them, the advice is to settle the undecided element that divides them most evenly, and the heavier in a tie. It's Raman exactly when two or more remain, and neither kind of element divides them.
- "Mark the rest absent" never calls an element absent that's too light for the instrument. It never opposes the analyst's other marks, or their earlier findings from that instrument, and it skips what they've reported with it for the chosen layer. Looking up those earlier findings is only tested, and so is that it marks all the rest. If the measurement is moved afterward, its absences can oppose the analyst's own findings.

The proofs take the word of Stet's libraries for the store and for who is signed in, and say nothing of a call that panics.

## What's checked as it runs
- Every change is refused if it gives someone a name that reads like another account's, or if anyone but an admin renames someone else of their own rank or above.
- Every change is refused if it gives a pigment a name that reads like another's. A pigment with no elements is refused as the request is read.
- Every change is refused if it gives a spot a 21st layer, or a layer a name that reads like another's there.
- Every change is refused if it gives a person, a pigment, a painting, a spot or a layer a name with nothing visible.
- Two names count as reading alike if they differ only in case, spacing, ligatures, the kind of dash, apostrophe or double quotation mark, or invisible characters. Letters of different alphabets still differ, so "Smalt" with a Cyrillic а is accepted beside "Smalt". So is a name that looks alike in any other way, as with a prime for an apostrophe.
- The rules that are proved for every change are also checked on each one. A release that changes `State.invariants` also checks the saved rows for repeats, and for findings, layers and spots that belong nowhere, and doesn't start if there are any.

## What's only tested
- That the page passes the server's answers to the reasoning, and draws what comes back. The links, marks and warnings are read back from the page for generated libraries and findings. That's for a spot without layers. The stack, each layer's conclusions, the names and layers in a warning, and the other screens are compared with studies that were worked by hand. The whole spot's stars and flags are read back from each screen, for five standings of an element in each of two layers.
- That "Add the common pigments" lists just the missing ones, and sends those that are left ticked, for generated changes to the library before and while it asks.
- The simplest mixtures, which are compared with trying every subset of generated libraries.
- The library, which is compared with a model after generated additions, edits and removals.
- That an archived painting's pigments stay the same from end to end, which is compared with a model after generated changes and restarts.
- The order of a spot's layers, which is compared with a plain list after generated insertions and removals.
- That the first release's data opens, with its archive frozen, and its newcomers and namesakes still there. That the second's does, with its findings being of the whole spot. That the third's does, and that its measurements can be moved. That the fourth's does, with its twins and its blank name, which can be renamed.
- That the page refuses a photograph that the browser can't draw, and asks before it replaces one or returns a painting to study. The server looks only at how a file begins.
- That each way of giving a painting a photograph is refused, with the reason, if a colleague gives it another before the page has heard, while it asks, or while the file is sent.
- That pins are whole, clear of the buttons and at their true places, for generated places and widths.
- The order of the drawing's rows and the palette's, a spot's record, and the spreadsheet.
- That other allowed changes are accepted and saved as they were asked for, and that a change is saved once, through lost replies and crashes.
- That the report dialog sends what it shows, for generated clicks. That it keeps to the chosen layer, and that it says what changed and keeps the marks when it's refused, even after a reload.
- That the page offers a move only where it should, asks first, and sends the place and the revisions that it asked about, on a phone too.
- That what's entered in a dialog outlasts a reload, Back or Escape, comes back as it was left after colleagues' changes, and is erased by Cancel or a sign-out. An invitation and a person's new name aren't kept.
- Races. Ten are each run in many orders, and generated calls from three devices, about spots, layers, findings and moves, are compared with a model that takes them one at a time.
- Accounts and roles. A search sends generated requests to look for a broken rule or a panic. It can't follow a code that's mailed, so it never sets a password by a link, and a model of invitations and links tests that instead.
- The rest of who may read what, including photographs old and new, the spreadsheet and email addresses. The compiler checks that only `access.entries`, the invariants and the test of whether a layer has findings open a saved finding. Tests call each route as the people it should refuse, and check that outsiders' replies don't depend on what was found, or on whether anything was.

Photographs are kept and sent as they were uploaded, with their metadata, and there are no thumbnails. None can be deleted. The common pigments' elements and the instruments' limits are textbook values, which a senior scientist should check.

## Stet's parts
The page uses the starter's look, data_table, zoomable, uploads, drafts, dialog, menus, tabs (for the stack of layers), toasts, tooltips, relative_time, avatar and icons. It leaves these:
- combobox's MultiSelect, since chemists find an element fastest on a periodic table, and a painting's candidates are best seen all at once.
- data_table for a spot's findings, which read better grouped by measurement than as a row for each element, and for People, which is a short list.
- panes, since a spot's drawing, suggestion and findings are read together.
- sortable, since layers are never reordered.

## Putting it online
Stet's pages are experimental.

For a hosting service, run `stet release --verify --target x86_64-linux-gnu` and then `stet deploy docker`, which adds a Dockerfile and out/backup. Ship everything in out/, and give it these settings. `stet doc DEPLOY BACKUPS` has the rest.
- HOST=0.0.0.0 serves other machines, and PORT is 8080 by default. HOSTS lists the names that people call it by, separated by commas, such as notes.example.com or a router's nas.lan or nas.fritz.box. The server refuses any other, apart from an address or a local name such as localhost.
- STET_BEHIND_PROXY=https says that a proxy in front of it handles TLS. With no proxy, as on a local network, set it to `none`. Passwords and cookies then travel unencrypted.
- DATA is the folder that it saves in, with the photographs, which has to be on a disk that lasts. After the first start, set DATA_THERE=1, so that it won't start empty if that disk is missing. Back it up with `out/backup --from FOLDER --to NEW_FOLDER`, and never with cp.
- ADMIN_EMAIL and ADMIN_PASSWORD add an admin. Use an address that's yours, since its mail can reset the password. If no admin can sign in, a new address adds another.
- Take a backup before you upgrade, since an earlier release won't start on data that uses what was added after it, such as layers or a moved measurement. A page that was open during the upgrade asks to be reloaded, and keeps its unsent measurement, which may wait for "Continue here".
- SMTP is the mail relay's HOST:PORT, and SMTP_LOGIN is user:password@HOST if it needs a login. MAIL_FROM is the sender's address, and SITE_URL is where a mail's links lead.
