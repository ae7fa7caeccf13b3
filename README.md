# Gap Board

A board for a buyer's review team. You ask the company that's being bought for things like three years of payroll from every subsidiary, and the answers come in scraps. The board subtracts what has arrived from what you asked for, company by company and month by month, and writes a follow-up for whatever is left.

It's a web page with no server, written in Stet. Stet's pages are experimental, and this one has been tried only in Chromium.

    stet run --watch    # serves it at http://127.0.0.1:8080
    stet test           # runs the tests, some of them in Chromium
    stet prove          # proves the claims
    stet release        # writes the site to site/dist

It needs Node 22.15 or later. A host has to serve the site at its top, and answer addresses such as /follow-up with index.html.

## Using it

The first visit shows a made-up deal. Choose **Start your own**, add the companies, and then add requests.

- **Log a document** with its subject, companies and months, such as `2025`, `Q2 2025` or `Nov 2024 to Mar 2025`. Before you save, the form shows each card that it will fill. Or drop files on the page, and each form is filled in from the file's name. A field is left blank if the name is in doubt, and the rest are guesses to check. The files themselves aren't read or kept.
- **Pick companies** from the list, or leave one whole name typed in the field, in any capitals. Any other text there refuses the save, and so does a company that the field doesn't offer. Text that "Every company" has hidden is dropped.
- **Open a card** for its timeline. Click a gap to fill it or waive it, or a document to report months that it lacks. A document's menu can reject it.
- **Withdraw a waiver** on its card's screen. A double click withdraws only the one that you aimed at, so wait half a second before the next.
- **Close a card** once you've reviewed it, by its button or by dragging.
- **Follow-up** has the letter to copy, print or download as a spreadsheet, for the whole group or for one company.
- **Undo and Redo** act on the deal from any screen, by their buttons or by Ctrl+Z and Ctrl+Shift+Z. They don't untick a row of an import. Each shows a notice that names the change, and each card whose stage changed, with its new stage. If the change replaced the whole deal, it names no cards. Up to three notices show at once, with the newest on top.
- Ctrl+K finds a request and lists the other keys.

One deal is kept, in this browser alone. The board's ⋯ menu downloads a backup, which a colleague can open. Backups replace a deal, and don't merge. If a change can't be saved, the page says so, and the browser asks before you leave. If the saved deal can't be read, a warning offers its text as a download, until your next change.

Several tabs can be open at once. A form is refused if its company, document or request has changed since it was opened, and so is a change from a tab that had missed another's. So is removing a company, if it or the question's counts changed while you were being asked.

**Those checks don't hold in a tab whose save has failed,** as when the browser's storage is full. It says that it couldn't save, but not that it's behind. It may go on showing its own deal and taking changes, without the other tabs' work, and lose those changes on a reload. Download a backup from it, and reload.

## "Every company" in the follow-up

Under a request of every company, the letter leaves out the names if more than half of the deal's companies owe the very same months. If they all do, there's one line, such as `Every company: Jan–Dec 2025`. Otherwise that line names the rest and comes first, and any of them that still owes something follows by name.

    Every company except Alder, Cedar: Jan–Dec 2025
    Alder: Jul–Dec 2025

The screen, the copied text and the printed page have the same words. The names stay if half or fewer owe the same, under a request of named companies even if it names them all, in the follow-up for one company, in a deal with only one company, on a card's own screen and in the spreadsheet.

**The line has the months that are owed, even if nothing has arrived.** Those are usually the request's months. But the follow-up never asks for a month that's waived, or in which a company didn't exist (rules 7 and 8). So a company that was founded or ceased during the request, or has a waiver, is excepted like any other that owes something different. If Elm was founded in April, the lines are `Every company except Elm: Jan–Dec 2025` and `Elm: Apr–Dec 2025`. A company that existed in none of the months is excepted too, and counts as one of the deal's.

The company form refuses a name that begins with the words "Every company", whatever its capitals and stray spaces. A deal or a backup that already has such a name still opens, and that company's line still reads as if it asked everyone. Rename it, since its form saves nothing else until you do.

## Importing a spreadsheet

The board imports requests, and Documents imports documents. Paste a spreadsheet's cells, or choose a UTF-8 CSV file with commas or semicolons. A file that's dropped is still logged as a document.

Row 1 names the columns, in any order and capitals. Requests need **Title, Subject, Companies** and **Months**. Documents need **Name**, and may have **Ref, Subject, Companies, Months, Received** and **Looks ahead**. Other columns and blank rows are ignored. A sheet that can't be read, or lacks a column that it needs, is refused whole.

**A pasted cell can't hold a tab.** Pasted text doesn't tell a ditto mark (`"`) from the start of a quoted cell. So where tabs part the cells, a sheet is refused whole if a quoted cell would take in a tab, and the message names the line on which it opens. Two ditto marks with no tab between them, as in a sheet of one column, are still read as one quoted cell. A pasted cell also loses quotation marks that surround it, so `"Project Falcon"` comes in as `Project Falcon`. A CSV file has none of these limits.

Cells mean what they do in the forms, and also:

- **Companies** has whole names between semicolons, or `Every company`. For a document, that means today's companies.
- **Months** may be `Mar-25`.
- **Received** is like `2027-01-04` or `4 Jan 2027`, or blank for today. `04/01/2027` isn't read.
- **Looks ahead** is `Yes` for the form's tick.
- **Ref** is the data room's number, as text, so 3.1 isn't 3.10. The document keeps it, and Documents shows and searches it.
- A document's blank Subject, Companies or Months is guessed from its Name, less any Ref and space that it starts with.

Each row is the first of these that fits.

1. **Known.** The deal has it. A request is known by its title. A document is known by its Ref, or by its name where either side has no Ref. Capitals and stray spaces don't matter. The row changes nothing.
2. **Held.** Its form would refuse it, a cell can't be read or guessed, it names an unknown company, or it repeats an earlier row that's To check or New.
3. **To check.** It has a guess, or the name of a rejected or incomplete document under another Ref. It's added only if you tick it. One tick takes all whose only doubt is a guess.
4. **New.** It's added.

The preview shows each row and how each card would change. It points out documents that would serve no request, and Known rows that differ from the deal. Rows that aren't Known and won't be added download as a spreadsheet, to mend and import. Saving adds the rows in order, as their forms would, and is one step for Undo. It only adds, and closes and reopens no card.

**A document won't be recognized,** and its row will come in as a second document, if:

- it has no Ref, or its row has none, and it has been renamed here or in the data room. A document that was logged by its form has no Ref, and a Known row doesn't give it one;
- the data room has given it another Ref. If it was rejected or is incomplete, and its name is the same, the row is To check;
- you deleted it. To keep a document out, reject it.

A spreadsheet may turn a Ref of 3.10 into 3.1 before you copy it, and the row is then taken for the document with that Ref. So keep that column as text.

## Known limits

The reviews found these, and the owner has accepted them for now. REVIEWS.md has the details.

- **A renumbered data room can get around a rejection.** If a row's name changes with its Ref, it's New, with no note. A sound document that's renumbered comes in twice, so rejecting one copy leaves its months covered.
- **A document with no Ref makes every row with its name Known,** even another company's, or a corrected copy.
- **Any text is a Ref.** Once a row with "n/a" is saved, every later one is Known. A mixed bundle can't be imported for each subject under its one Ref, so log it by the form.
- **A request that has been renamed** is imported again, under its old title.
- **A column with nearly the right name,** such as "Received on" or "Company", is ignored, and the preview doesn't say so.
- **A cell past the last column holds its row only if row 1 is shorter.** If the download of such a row is pasted back unmended, the row is New without that cell.
- **A guess can be the opposite of a name,** as with "pre-2025" or "excl Puffin". The one tick for all guesses takes those too.
- **A day of receipt may be in the future,** and a document then needs no tick for the months up to it.
- **"Every company" means those on the board,** which the seller can't see. One that you've removed is no longer excepted.
- **A company's name may have a semicolon.** A sheet can't name it, and the letter may seem to list two.
- **Removing a request's only company makes it ready to close,** and adding that company again doesn't put it back in the request.
- **The Reopened mark can outlast its cause,** as when a rejected document is accepted after all.
- **Turkish capitals don't match,** so "KİRA" and "Kira" are two subjects.
- **A very large deal is slow.** With 21,600 documents, opening or saving takes a few seconds, and 26,000 were more than the browser would store.

## The rules

These are proved for every deal, apart from what's listed under "Where the proofs stop". site/src/rules/meaning.stet defines *required*, *covered*, *waived* and *missing* for one company in one month, and what each stage says. changes.stet defines what a change may touch. The claims are in those terms.

1. **A request closes only when every required company and month is covered or waived.** No deal can hold a closed card that lacks a month, and no form closes a card.
2. **The open stages are true too.** A card in Asked has gaps and nothing received, one in Partly answered has gaps and something received, and one In review has something received or no gaps.
3. **A move is refused just when the stage would be untrue,** and then changes nothing. Otherwise the card ends in that stage. No other card changes.
4. **A card that's closed or in review goes back as soon as it loses a month,** to Asked or Partly answered, even if the same change fills other months. If it loses none, a card in review stays there for as long as that stage is true. A closed card stays closed, but goes to In review if:
   - its subject changed;
   - it requires a company's month that it didn't before; or
   - a document or a waiver stopped counting for a month that it still requires.
5. **A change takes effect, and leaves the other companies, documents and requests alone.** That covers adding, editing and removing each, rejecting or accepting a document, reporting months missing from one, waiving, and withdrawing a report or a waiver. No two companies, documents or requests share an id.
6. **A new waiver takes in exactly those of the chosen months that are missing.** Its form saves none without a reason. An edit to a request keeps its waivers, unless the subject changes, which drops them.
7. **The follow-up list has exactly the missing months** of the companies that it's for, on every request.
   - It lists a request once, in order of number, and never one that's closed or has nothing to ask for.
   - Under a request, only one line asks a company for anything. Companies with the same gaps share a line, and each run of months is as long as it can be.
   - An "Every company" line is used just when the section on it says, and comes first. It asks each of the deal's companies for exactly what its name would.
8. **That list never asks one of the deal's companies for a month before it existed,** or after it ceased to, even in an "Every company" line.
9. **A rejected document covers nothing,** from the moment that its rejection is saved. No document covers the months that were reported missing from it.
10. **A form overwrites nothing that it wasn't opened on.** It changes no other company, document or request, nor its own if that has changed since. The same goes for the deal's name. Starting a new deal is the exception.
11. **No form saves a document whose last month is after its month of receipt,** unless you've ticked that it looks ahead, or the document already had those months and that day of receipt.
12. **A report of missing months follows its document.** It names just the reported companies and months that the document is now logged for, and is left out if there are none.
13. **An import only adds.** The companies, documents and requests that were there stay as they were. No card closes, none leaves Closed or In review, and none is marked as reopened. It adds as many records as there are New or ticked rows, and each has the name and Ref of such a row.
14. **Each row has one kind, and is Known just when the deal has it,** as "Importing a spreadsheet" defines that. No import adds a request or a document that the deal already had, and no two rows that could be added match each other.
15. **A row with a blank Subject, Companies or Months adds a document only if it was ticked,** and its guesses haven't changed since.
16. **Reading a Companies field ignores no text.** Unless the text is blank, either it's refused or the company that it names counts, along with the picked ones and no others. That each form passes its field's text to this reading, and accepts a whole name, is only tested. So is what counts as blank, or as the same name.
17. **Undo and Redo show a notice** whenever there's a change to undo or redo. What it says is only tested.

**Where the proofs stop.** They're about the functions in site/src/rules/, or in store.stet for rule 17, and about calls that return.

- **The screens.** It's only tested that a button calls the right function, that a form accepts and passes on what was typed, that the follow-up screen passes the right companies, and that the screens and the letter show what the rules worked out.
- **Editing a document.** It's only tested that an edit keeps the document's reports. That a rejected one stays rejected through an edit has been tried only by hand.
- **An import.** Rules 13 to 15 start from a sheet that has been split into rows and cells, so they don't say that every row was found. It's only tested that each New or ticked row is added exactly once, that it gets the subject, companies and months in its cells, and that it keeps rule 11. So is what counts as capitals and stray spaces.
- **Undo, a backup and a new deal** replace the whole deal, so rules 3 to 6 and 11 aren't about those.

**Checked as the page runs.** A saved deal or a backup is refused as it's read if a card's stage is untrue, or if a company's, a document's or a request's own id is repeated or is higher than the last one given out. A backup is also refused if one of its last ids is 2^56 or more, and it's proved that no form counts that far. A deal that the browser had already saved with 2^56 still opens, but can't have more of that kind added. A file that was edited by hand can still hold what no form would save, such as a waiver with no reason.

**Only tested.** That's the buttons and the rest of the forms, the counts and drawings, the previews and toasts, the question before a company is removed, the download of a deal that can't be read, the Reopened mark and its cause, that a document which doesn't look ahead needs no tick, the order of cards in a column, matching a subject's capitals and spaces, reading typed months and file names, saving, keeping tabs in step, and what Undo does to the deal. So is putting the follow-up list into words, into the spreadsheet and onto paper. For an import, it's splitting the sheet, reading its cells, which rows are Held, the doubt about a rejected or incomplete document's name, what's pointed out, and the download.

- Random sheets are imported beside a plain model that saves one form at a time. Each row's kind and the whole deal have to agree, and a second import has to add nothing. Of that, it's proved only that a card's stage is the same whether documents come together or in turn.
- Random histories, with every kind of change in rules 3 to 6, run beside a plain model over months that cross the end of a year. The stages, the counts, the timeline, the letter's own text, where it says "Every company", and the spreadsheet are compared with it at each step.
- Random sheets with ditto marks and other quotation marks have to give each row its own cells, or else be refused at the right line.
- Typed ranges and file names are built from random pieces, and have to be read as what they were built from, or else refused. Unicode's marks of punctuation and symbols are each tried in typed months.
- Each kind of change is undone and redone, and the notice's cards are compared with the deals before and after.
- Each form with a Companies field has to save the same deal for a typed name as for a picked one. A double click on Withdraw, Delete or Close has to do what one click does.
- A test checks that the deal is put in the storage that outlasts a crash. Killing the browser has been tried only by hand.
- Every screen is compared with a plainer deal's, for a report that reaches past its document and for a name with a comma.
- Page tests read back what's shown, and compare it with answers that were worked out by hand.
- With Chromium's print styles on, the follow-up has to show the words of the copied letter and nothing else. No test sees its colors, its page breaks, or the header and footer that a browser may add.

## Where the brief was silent

- **Stages follow the documents.** A card goes to Partly answered with its first months, and to In review when nothing is missing. You can begin a review sooner, and its gaps stay in the follow-up. Only a person closes a card. A move that would be untrue is refused, with the reason.
- **A card in review goes back** if it loses a month, as a closed one does. "Loses a month" means any company's month that's newly missing, so a wider request or a new subsidiary counts too.
- **A closed card that needs a new review** (rule 4) is marked Reopened, with the cause, until it's moved or loses a month. A form says so before it's saved, and the notice says so afterward.
- **A document may look ahead,** as a budget does. Its form says so, and asks for a tick (rule 11). Documents that were saved without one cover what they did.
- **Removing a company asks first** if it has missing months, or if any document names it, even a rejected one. It needs no reason and keeps no record, and neither does narrowing a request or a company's dates.
- **A document has one subject and one run of whole months.** It counts toward every request on that subject, however the subject's letters were capitalized. Log a mixed bundle once for each subject.
- **A report of missing months is kept whole** when its document is corrected. It shows only for what the document now claims, and holds again if the document claims the rest again. Withdrawing it withdraws all of it, even if only a part shows. Removing a company doesn't correct its documents, so its reports still show, as of "A removed company".
- **A list of companies has semicolons** if one of its names has a comma, and otherwise commas.
- **A range needs both ends, with a dash, "to" or "through" between them.** So "through Mar 2024" and "Jan/Mar 2024" are refused.
- **Typed months have only letters, digits, spaces, dashes, slashes and single full stops.** With any other sign, as in ">2023" or "2023...", a form refuses them and a row is Held. The same goes for a sheet's day of receipt, which may also have commas. A file's name may have any sign.
- **"2023-2024" is two calendar years,** typed or in a file's name, and "2011-12" is December 2011.
- **Undo may free a request's number.** Deleting a request doesn't.
- **A saved deal with an untrue stage is refused,** and not mended.
- **A waiver needs a reason, and is for one request.** It takes in only the months that are missing when it's granted, so it can't hide a later rejection of the others. Changing a request's subject drops its waivers.
- **A request of every company** takes in a subsidiary that's added later, and reopens if it has to. A document covers only the companies that it was logged for.
- **A company's first and last months are both required.** Months that are still to come are asked for like any others, if a request includes them.
- **If two requests lack the same month,** the follow-up lists it under both.
- **The reasons for sending a document back stay out of the follow-up** unless you tick the box, since they may have been written for the team.
- **A Held row gives one reason at a time.** A row is also Held if it has a cell past the last column, since a stray comma or semicolon may have split one. A row that has cells only in ignored columns counts as blank. A sheet that names one of its columns twice is refused.
- **`Mar-25` has a year from 1980 to 2079,** and only a sheet reads it. Looks ahead may also be `No`, and any other word holds the row.
- **A sheet's guesses come from the deal as it stands,** and not from subjects that its own rows would add.
- **The preview follows another tab's changes.** A tick is taken off if its row's guess or its doubts change.
- **A Known row is pointed out as differing** if its companies or months can't be read, or if it lists companies for a request that's of every company.
- **The download of rows to mend** keeps the sheet's other columns, and adds any that it lacked. It puts a `'` before a Ref, months or a day that a spreadsheet would change, and an import takes that off. Download it before you save, since saving leaves the preview.
- **A Ref can't be edited.** To change one, delete the document and import its row again.

## The code

site/src/rules/ has the rules, with no vars or views. store.stet holds the open deal and its history, views/ has the screens, and forms/ has the dialogs. Each file's tests are beside it. saved/ records the layout of a saved deal, so run `stet accept` after changing that.

The page uses Stet's look, icons, data_table, sortable, undo, uploads, dialog, toasts, menus, tooltips, combobox and shortcuts. It leaves out tabs, since each screen has an address and is reached by a link; range_slider, since months are quicker and more exact to type; panes, since nothing needs resizing; and data_table's clipboard_text, since it can't refuse a sheet and drops the apostrophe from a name such as `'24 accounts`, so csv reads pasted cells too. The timeline isn't a data_table, because its blocks span any number of months.
