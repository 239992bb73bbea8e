# Pigments Still in Question

This is a web app for a museum's lab, written in Stet. It helps analysts work out which pigments are in a painting.

A senior scientist enters a library of pigments, with the chemical elements that each contains. Analysts then report what their instruments saw at numbered spots on the painting, either for the whole spot or for one of its layers. The app pools their findings and shows which pigments remain possible. It marks a pigment that alone explains a finding, flags what nothing explains, lists the simplest mixtures that fit, and suggests the element to test next.

## Trying it
Start the server from this folder.

    ADMIN_EMAIL=you@example.com ADMIN_PASSWORD=lemons-and-a-jug stet run --watch

1. Open http://127.0.0.1:8081 and sign in with that address and password.
2. Press **Load an example**. This adds an invented painting, and any of the 29 common pigments that the library lacks. Ten of them are set aside for this painting, which leaves 19 candidates.
3. Open **Spot 6**, where nothing has been measured yet, and press **Report findings**.
4. Choose **MA-XRF** as the instrument. With **Found** chosen, press iron (**Fe**) and manganese (**Mn**) on the periodic table.
5. Press **Mark the rest absent**. Sodium, aluminum and silicon are marked not testable instead, since they're too light for that instrument.
6. Press **Report**.

The page now says "4 of 19 pigments still possible". They are Madder lake, Red ocher, Umber and Yellow ocher. Umber has a star, because it alone explains the manganese. **Test next** suggests aluminum, and says that it wasn't testable for Admin (MA-XRF), so it needs another instrument.

For your own work, enter the library under **Pigments**, add a painting with its photograph, and mark spots on it. The common pigments' elements and the instruments' limits are textbook values, which a senior scientist should check. Colleagues join by invitation only, which you send from **People**. On your own machine, `stet run` prints the mail instead of sending it.

NOTES.md has the rules that the app follows, and AGENTS.md is a guide to the code. `stet prove` proves the claims, and `stet test` runs the tests, which need Node 22.15 or later and Chromium.

## What's proved
The proofs cover what the server saves and answers, and the reasoning about pigments. They take the word of Stet's libraries for the store and for who is signed in, and say nothing of a call that panics. These are the main results.

- **The record can be trusted.** Nobody reports, withdraws or moves a finding for someone else, and no finding is edited or erased. A spot or a layer that has findings isn't removed, and any change to that spot's position or description, or to that layer's name, is recorded. A painting keeps every photograph that it has had.
- **People keep to their roles.** Only a senior scientist or an admin changes pigments and paintings. An analyst changes only their own spots and layers, and only until a colleague has reported there. Someone outside the lab can't change its work, and is refused the library, the gallery, a painting's spots and a spot's record.
- **Findings are saved as they were sent.** A measurement adds just its own findings, in its own layer. A move keeps every result that stood, and touches no colleague's finding. A report, a withdrawal or a move is refused only for cause, such as a repeat or a spot that was corrected meanwhile.
- **The page is given the right facts.** Each spot comes with just its findings that haven't been withdrawn, each in its layer. A painting's candidates are the library, less what's set aside. Archiving freezes that library, and the gallery's counts are right.
- **The conclusions follow from the findings.** In each layer and in the whole spot, the rules in NOTES.md decide which elements are found, absent, undecided or flagged, which pigments are ruled out, linked or marked, and which test is suggested. An absence in one layer changes no other layer's conclusions.
- **No pigment is ruled out wrongly.** If every finding is true, and the library has each pigment's elements right, no pigment is ruled out of a layer or a spot that holds it.

Some rules aren't proved, but are checked on every change. They refuse a name that's blank or reads like another, a spot's 21st layer, and renaming someone else of your own rank or above unless you're an admin. A pigment with no elements is refused as the request is read.

## What's only tested
These things are tested, and not proved:
- All that the page shows and sends, including unsent work in its dialogs, and that it passes the server's answers to the reasoning.
- The simplest mixtures, which are compared with trying every subset of generated libraries.
- Spots' positions and descriptions, layers' names and order, a spot's record and the spreadsheet, as the page is given them.
- That other allowed changes are accepted and saved once, through lost replies, crashes and several people acting at the same time.
- Accounts and invitations, and who may see photographs, the spreadsheet and email addresses.
- That the data of earlier releases still opens.

## Known limits
- When two people edit a pigment's elements at once, the second is offered a garbled choice under uranium's tile, which is out of sight on a phone. It doesn't say what the first changed, and "Keep mine" drops that change.
- A disabled admin's invitations still work, even one that makes another address of theirs an admin. Admins can also demote or disable each other.
- An invitation that bounces looks as if it was delivered. Only the server's log says otherwise.
- Over plain http, a browser's tabs share one unsent measurement, so Cancel in one erases the marks in another. About six windows in view at once also stall the app.
- A mark that would repeat a finding isn't saved, so a measurement that was reported in the wrong layer can be incomplete once it's moved. A move also gives none of the report dialog's warnings, so it can dispute the analyst's own findings.
- Withdrawing from a screen that has missed a move does nothing, and gives no message.
- Removing a spot loses the marks of a colleague who is still entering its first measurement.
- Nobody can withdraw or move the findings of someone who has left, and renaming a person leaves no trace in the record.
- Names that look alike in ways that NOTES.md doesn't list are accepted, such as "Smalt" with a Cyrillic а. A layer can be named "Whole spot".
- The library's search doesn't find "CaCO₃" by "CaCO3".
- Photographs are kept and sent as they were uploaded, with their metadata, and none can be deleted.
- A painting with 100 spots of five layers each takes a few seconds to draw.
- Nobody has tried a backup, or mail over TLS.

## Stet's parts
The page uses the starter's look, data_table, zoomable, uploads, drafts, dialog, menus, tabs (for the stack of layers), toasts, tooltips, relative_time, avatar and icons. It leaves these:
- combobox's MultiSelect, since chemists find an element fastest on a periodic table, and a painting's candidates are best seen all at once.
- data_table for a spot's findings, which read better grouped by measurement than as a row for each element, and for People, which is a short list.
- panes, since a spot's drawing, suggestion and findings are read together.
- sortable, since layers are never reordered.

## Putting it online
Stet's pages are experimental.

For a hosting service, run `stet release --verify --target x86_64-linux-gnu` and then `stet deploy docker`, which adds a Dockerfile and out/backup. Ship everything in out/, and give it these settings. `stet doc DEPLOY BACKUPS` has the rest.
- HOST=0.0.0.0 serves other machines, and PORT is 8080 by default. HOSTS lists the names that people call it by, separated by commas, such as notes.example.com or a router's nas.lan or nas.fritz.box. The server refuses any other, apart from an address or a local name such as localhost.
- STET_BEHIND_PROXY=https says that a proxy in front of it handles TLS. With no proxy, as on a local network, set it to `none`. Passwords and cookies then travel unencrypted.
- DATA is the folder that it saves in, with the photographs, which has to be on a disk that lasts. After the first start, set DATA_THERE=1, so that it won't start empty if that disk is missing. Back it up with `out/backup --from FOLDER --to NEW_FOLDER`, and never with cp.
- ADMIN_EMAIL and ADMIN_PASSWORD add an admin. Use an address that's yours, since its mail can reset the password. If no admin can sign in, a new address adds another.
- Take a backup before you upgrade, since an earlier release won't start on data that uses what was added after it, such as layers or a moved measurement. A page that was open during the upgrade asks to be reloaded, and keeps its unsent measurement, which may wait for "Continue here".
- SMTP is the mail relay's HOST:PORT, and SMTP_LOGIN is user:password@HOST if it needs a login. MAIL_FROM is the sender's address, and SITE_URL is where a mail's links lead.
