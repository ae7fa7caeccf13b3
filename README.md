# Gap Board

Gap Board is for a team that's reviewing a company before buying it. You ask for things like three years of payroll from every subsidiary, and the answers come in scraps. The board subtracts what has arrived from what you asked for, company by company and month by month, and writes a follow-up for whatever is left.

It's a web page with no server, and it keeps your work in your browser. It's written in Stet, whose pages are experimental, and it has been tried only in Chromium.

## Running it

You need Stet, and Node 22.15 or later. Run this in the project's folder, and open http://127.0.0.1:8080.

    stet run --watch

To publish it, run `stet release`, which writes the site to site/dist. A host has to serve that at its top, and answer addresses such as /follow-up with index.html.

## An example

The first visit shows a made-up deal, Harbourline Group. Two of its requests, R-1 and R-2, lack Puffin Couriers' payroll for the end of 2026.

1. **Log a document.** Choose **Log a document**, and give it the name `Puffin wages.pdf` and the subject `Payroll`. Pick Puffin Couriers, and type the months `Q4 2026`. The form shows what it will fill. Choose **Log it**.

       R-1 Three years of payroll records 40 → 37 missing
       R-2 Payroll for the earn-out year 3 → 0 missing, goes to In review

2. **See its cards move.** R-2 has gone from Partly answered to In review. R-1 stays in Partly answered, with 37 of 139 months missing.

3. **Read the follow-up.** Choose **Follow-up**. R-2 isn't there, and R-1 no longer asks Puffin for those months.

       R-1 Three years of payroll records
       Harbourline Holdings: Jul–Dec 2026
       Tern Freight: Oct 2024 – Jun 2025
       Kestrel Cold Storage: Sep 2024 – Jun 2025, Oct–Dec 2026
       Puffin Couriers: Apr–Jun 2025
       Saltmarsh Marine: Jan–Jun 2025

4. **Reject the document.** Choose **Documents**, and then **Reject…** in the ⋯ menu of its row. Give the reason `It's unsigned.`, and choose **Reject it**. The follow-up asks for the three months again. On the board, R-2 is back in Partly answered, with this mark.

       Reopened. “Puffin wages.pdf” was rejected.

For a real deal, choose **Start your own**, add the companies, and then add requests. Open a card to see its timeline, where you can click a gap to fill or waive it, or a document to report months that it lacks. Ctrl+K finds a request and lists the other keys.

## The rules

### Companies and requests

- A request *requires* each of its months from each of its companies that existed then, counting a company's first and last months, and months that are still to come. A required month is *missing* unless a document covers it or it's waived.
- A request of every company takes in one that's added later.
- Removing a company asks first if it has missing months, or if any document names it, even a rejected one. Its documents and reports stay, and say "A removed company" if they name no other. No reason or record is kept of that, or of narrowing a request or a company's dates.
- No two companies, documents or requests share an id. Undo may free a request's number, but deleting the request doesn't.

### Documents

- A document has one subject and one run of whole months, so log a mixed bundle once for each subject. It covers just the companies that it was logged for, on every request with that subject in any capitals.
- **A rejected document covers nothing,** even if it's edited, until it's accepted after all.
- No document covers months that were reported missing from it. A report is kept whole through an edit, and shows only for the companies and months that the document now claims. Withdrawing it withdraws all of it.
- A document *looks ahead*, as a budget does, if its last month is after its month of receipt. It's then saved only with a tick on its form, or `Yes` in its row of a sheet, unless it already had those months and that day. One that was saved without a tick covers what it did.
- Dropping files on the page opens a form for each, with guesses from its name to check. A field that's in doubt is left blank. The files themselves aren't read or kept.

### Waivers

- A waiver needs a reason, and is for one request. It takes in just those of the chosen months that are missing when it's granted, so it can't hide a later rejection of the others.
- An edit to a request keeps its waivers, but a new subject drops them.
- You can withdraw a waiver on its card's screen. A double click takes only the one that you aimed at, so wait half a second before the next.

### Stages

| Stage | A card can be there only if |
|-|-|
| Asked | it has gaps, and nothing has been received |
| Partly answered | it has gaps, and something has been received |
| In review | it has no gaps, or something has been received |
| Closed | **every required month is covered or waived** |

- A card moves to Partly answered with its first months, and to In review with its last. You can begin a review sooner, and only a person closes a card, by its button or by dragging. A move is refused, with the reason, just when the stage would be untrue.
- **A card that's closed or in review goes back as soon as it loses a month,** to Asked or Partly answered. That's any company's month that's newly missing, as with a wider request or a new subsidiary, even if the same change fills others.
- If it loses none, a card in review stays there while that stage is true. A closed card goes to In review only if its subject changed, it requires a company's month that it didn't, or a document or a waiver stopped counting for a month that it still requires.
- A form says beforehand that a card will go back, and the notice says so afterward. The card is marked Reopened, with the latest cause, until you move it to another stage. A card with gaps also loses the mark when its last one is filled.

### The follow-up

You can copy it, print it or download it as a spreadsheet, for the whole group or for one company.

- **It asks for exactly the missing months, and never for one in which a company didn't exist.** That includes the gaps of a card in review. A month that two requests lack is under both.
- It lists each request that has gaps once, by number. Under a request, only one line asks a company for anything, companies with the same gaps share a line, and each run of months is as long as it can be.
- The reasons for sending a document back stay out unless you tick the box, since they may have been written for the team.
- Here and on every screen, a list of companies has semicolons if one of its names has a comma.

**"Every company"** stands for the names if the request is of every company, and more than half of the deal's companies owe the very same months. That line comes first, has the months that they owe, and names the rest as exceptions. Any of those that owes something follows by name. So if Elm was founded in April:

    Every company except Elm: Jan–Dec 2025
    Elm: Apr–Dec 2025

A company that existed in none of the months is excepted too, and counts as one of the deal's. The screen, the copied text and the printed page have the same words. The names stay under a request that names its companies, in one company's follow-up, in a deal of one company, on a card's own screen and in the spreadsheet.

The company form refuses a name that begins with the words "Every company", in any capitals or spacing. A deal that already has such a name still opens, but that company's line reads as if it asked everyone, and its form saves nothing until you rename it.

### Typing in a form

- In a Companies field, pick from the list, or leave one whole name typed, in any capitals. Any other text refuses the save, and so does a company that the field doesn't offer. Text that's hidden by ticking "Every company" is dropped.
- Months are like `2025`, `Q2 2025` or `Nov 2024 to Mar 2025`. A range needs both ends, with a dash, "to" or "through" between them. "2023-2024" is two calendar years, in a file's name too, and "2011-12" is December 2011.
- Typed months may have only letters, digits, spaces, dashes, slashes and single full stops, so ">2023" and "2023..." are refused. A file's name may have any sign.

### Undo and saving

- A change leaves the other companies, documents and requests alone.
- Undo and Redo act on the deal from any screen, by their buttons or by Ctrl+Z and Ctrl+Shift+Z. They don't untick a row of an import. Each shows a notice that names the change and, unless that replaced the whole deal, each card whose stage changed, with its new stage. Up to three notices show at once, with the newest on top.
- One deal is kept, in this browser alone. The board's ⋯ menu downloads a backup, which replaces the deal of whoever opens it.
- If a change can't be saved, the page says so, and the browser asks before you leave. If the saved deal can't be read, a warning offers its text as a download until your next change.
- A saved deal or a backup is refused, and not mended, if a card's stage is untrue, or if a record's own id is repeated or is higher than the last one given out. So is a backup whose last id of any kind is 2^56 or more. The browser's own deal opens with 2^56, but can't have more of that kind added.
- Several tabs can be open. A form is refused if what it was opened on has changed since, unless it starts a new deal. So is a change from a tab that had missed another's, and so is removing a company if it or the question's counts changed while you were being asked.

### Importing a spreadsheet

The board imports requests, and Documents imports documents. Paste the cells, or choose a UTF-8 CSV file with commas or semicolons. A file that's dropped is logged as a document, and not imported.

Row 1 names the columns, in any order and capitals. Requests need **Title, Subject, Companies** and **Months**. Documents need **Name**, and may have **Ref, Subject, Companies, Months, Received** and **Looks ahead**. Other columns are ignored, and so is a row that has nothing else. A sheet is refused whole if it can't be read, lacks a column that it needs or names one twice. So is a paste of several columns in which a quoted cell would take in a tab, as a ditto mark's does, and the message names its line.

Cells mean what they do in the forms, and also:

- **Companies** has whole names between semicolons, or `Every company`. For a document, that means today's companies.
- **Months** may be `Mar-25`, with a year from 1980 to 2079.
- **Received** is like `2027-01-04` or `4 Jan 2027`, or blank for today. It may have commas, and the signs that months may have. `04/01/2027` isn't read.
- **Looks ahead** is `Yes`, `No` or blank.
- **Ref** is the data room's number, as text, so 3.1 isn't 3.10. Documents shows and searches it. To change one, delete the document and import its row again.
- A document's blank Subject, Companies or Months is guessed from its Name, less any Ref and space that it starts with. Guesses come from the deal as it stands, and not from the other rows.

Each row is the first of these that fits.

1. **Known.** The deal has it, so it changes nothing. A request is known by its title. A document is known by its Ref, or by its name where either side has no Ref. Capitals and stray spaces don't matter.
2. **Held,** with one reason at a time. Its form would refuse it, a cell can't be read or guessed or is past the last column, it names an unknown company, or it repeats an earlier row that's To check or New.
3. **To check.** It has a guess, or the name of a rejected or incomplete document under another Ref. It's added only if you tick it. One tick takes all whose only doubt is a guess.
4. **New.** It's added.

The preview shows each row and how each card would change. It follows other tabs, and takes off a tick if its row's guess or doubts change. It points out documents that would serve no request, and Known rows that differ from the deal. A row also differs if its companies or months can't be read, or if it lists companies for a request of every company.

Before you save, you can download the rows that aren't Known and won't be added, to mend and import. That file keeps the sheet's other columns and adds any that it lacked. It has a `'` before a Ref, months or a day that a spreadsheet would change, which an import takes off.

Saving adds the rows in order, as their forms would, and is one step for Undo. **An import only adds,** and closes and reopens no card.

## Known limits

- **A tab whose save has failed,** as when storage is full, doesn't notice that it's behind the others. It may go on taking changes without their work, and lose those on a reload. Download a backup from it, and reload.
- **A very large deal is slow.** With 21,600 documents, opening or saving takes a few seconds, and 26,000 were more than the browser would store.
- **A day of receipt may be in the future,** and the months up to it then need no tick.
- **"Every company" means those on the board,** which the seller can't see. One that you've removed is no longer excepted.
- **A company's name may have a semicolon.** A sheet can't name it, and the letter may seem to list two.
- **Removing a request's only company makes it ready to close,** and adding that company again doesn't put it back in the request.
- **The Reopened mark can outlast its cause,** as when a rejected document is accepted after all.
- **Turkish capitals don't match,** so "KİRA" and "Kira" are two subjects.
- **A file that was edited by hand** can hold what no form would save, such as a waiver with no reason.

An import has these limits too.

- **A row can come in twice.** That happens to a request that was renamed, and to a document that was renamed on either side if it or its row has no Ref. A form gives no Ref, and nor does a Known row. A deleted document comes back too, so reject one to keep it out.
- **A renumbered document comes in again,** so rejecting one copy leaves its months covered. If its name changed with its Ref, it's New, with no note, even if it was rejected.
- **A row can be Known by mistake.** A document with no Ref matches every row with its name, even another company's or a corrected copy. Any text is a Ref, even "n/a", so log a mixed bundle by its form. A spreadsheet may turn 3.10 into 3.1, so keep that column as text.
- **A pasted cell loses quotation marks that surround it,** and two ditto marks with no tab between them are read as one quoted cell. A CSV file has neither limit, and its cells may hold tabs.
- **A column with nearly the right name,** such as "Received on", is ignored without a word.
- **A cell past the last column holds its row only if row 1 is shorter.** If the download of such a row is pasted back unmended, the row is New without that cell.
- **A guess can be the opposite of a name,** as with "pre-2025" or "excl Puffin". The one tick for all guesses takes those too.

## What's proved, and what's only tested

`stet prove` proves the middle column for every deal. The proofs are about calls that return, of the functions in site/src/rules/ and of Undo and Redo in store.stet. meaning.stet defines *required*, *covered*, *waived* and *missing* for them, and changes.stet defines what a change may touch.

| | Proved | Only tested |
|-|-|-|
| Stages | Every card's stage is true, so none is closed with a month missing. Each change or move leaves a card in the stage that "Stages" says, and no form closes one. | The Reopened mark and its cause, and the order of cards in a column. |
| Changes | Each change takes effect and leaves the other records alone. Ids are never shared, and no form counts to 2^56. A form overwrites nothing that has changed since it was opened, or that it wasn't opened on. | Saving, keeping tabs in step, and the question before a company is removed. |
| Documents | A rejected one covers nothing, and none covers its reported months. A report names just what its document still claims. No form saves one that newly looks ahead without the tick. | That an edit keeps its rejection and its reports, that one which doesn't look ahead needs no tick, and matching its subject. |
| Waivers | A new one has a reason, and takes in exactly the chosen months that are missing. An edit keeps them unless the subject changes. | |
| Follow-up | It has exactly the missing months, and none in which a company didn't exist. Its order and its shared lines are as described. An "Every company" line is used just when it should be, and asks for what the names would. | Putting it into words, into the spreadsheet and onto paper, and that the screen passes the right companies. |
| Typing | Text in a Companies field is never ignored. Unless it's blank or refused, the company that it names counts, with the picked ones and no others. | That a whole name is accepted, what counts as blank or as the same name, and reading months and file names. |
| Undo | Undo and Redo show a notice whenever there's a change to undo or redo. | What the notice says, and what they do to the deal. |
| Import | It only adds, and as many records as there are New or ticked rows, each with such a row's name and Ref. A row is Known just when the deal has it, and is then never added. No two rows that could be added match, and a guess needs its tick. A card's stage is the same whether documents come together or in turn. | Splitting the sheet and reading its cells, which rows are Held, the doubt about a name, what's pointed out, and the download. That each row is added exactly once, with its own subject, companies and months, and needs `Yes` to look ahead. |

Undo, opening a backup and starting a new deal replace the whole deal, so the proofs about changes don't cover them. A saved deal's stages and ids are checked each time that it's read.

**All that the screens show and do is only tested,** including that each button and form passes on what you gave it. `stet test` runs the tests, some of them in Chromium. Page tests compare what's shown with answers that were worked out by hand, and follow the example above. Random histories and random sheets are compared with plain models, and random months, file names and quotation marks have to be read rightly or refused.

No test sees a printout's colors, page breaks, header or footer. A test checks that the deal is put in the storage that outlasts a crash, but killing the browser has been tried only by hand.

## The code

It's all in site/src/, where most files have their tests beside them.

- rules/ has the rules, with no vars or views. Start with records.stet and deal.stet. An import goes through sheet.stet, rows.stet and imports.stet.
- store.stet holds the open deal, and every change goes through it. saving.stet keeps the deal in the browser.
- views/ has the screens, and forms/ has the dialogs.
- pages.tests has the steps that page tests share, and rules/fixtures.tests has the tests' small deal.

saved/ records the layout of a saved deal, so run `stet accept` after changing that.

The page uses Stet's look, icons, data_table, sortable, undo, uploads, dialog, toasts, menus, tooltips, combobox and shortcuts. It leaves out tabs, since each screen has an address; range_slider, since months are quicker and more exact to type; panes, since nothing needs resizing; and data_table's clipboard_text, since it can't refuse a sheet and drops the apostrophe from a name such as `'24 accounts`. The timeline isn't a data_table, because its blocks span any number of months.
