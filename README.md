# Gap Board

A board for a buyer's review team. You ask the company that's being bought for things like three years of payroll from every subsidiary, and the answers come in scraps. The board subtracts what has arrived from what you asked for, company by company and month by month, and writes a follow-up for whatever is left.

It's a web page with no server, written in Stet. Stet's pages are experimental, and this one has been tried only in Chromium.

    stet run --watch    # serves it at http://127.0.0.1:8080
    stet test           # runs the tests, some of them in Chromium
    stet prove          # proves the claims
    stet release        # writes the site to site/dist

It needs Node 22.15 or later. A host has to serve the site at its top, and answer addresses such as /follow-up with index.html.

## Using it

The first visit shows a made-up deal. Choose **Start your own**, add the companies, and then add requests.

- **Log a document** with its subject, companies and months, such as `2025`, `Q2 2025` or `Nov 2024 to Mar 2025`. Before you save, the form shows each card that it will fill. Or drop files on the page, and each form is filled in from the file's name. The files themselves aren't read or kept.
- **Open a card** for its timeline. Click a gap to fill it or waive it, or a document to report months that it lacks. A document's menu can reject it.
- **Close a card** once you've reviewed it, by its button or by dragging.
- **Follow-up** has the letter to copy, print or download as a spreadsheet, for the whole group or for one company.
- Ctrl+Z undoes a change, and Ctrl+K finds a request and lists the other keys.

One deal is kept, in this browser alone. The board's ⋯ menu downloads a backup, which a colleague can open. Backups replace a deal, and don't merge.

## The rules

These are proved for every deal. site/src/rules/meaning.stet defines *required*, *covered*, *waived* and *missing* for one company in one month, and the claims are in those terms.

1. **A request closes only when every required company and month is covered or waived.** No deal can hold a closed card that lacks a month, and a move to Closed is refused only if one is lacking. The rule is also checked whenever a saved deal or a backup is read.
2. **A closed card reopens as soon as it lacks a month,** whatever the change was. A change to the documents or the companies that leaves it complete leaves it closed.
3. **The follow-up list has exactly the missing months** of the companies that it's for, on every request. Each run of months is as long as it can be, and companies with the same gaps share a line. Putting that list into words, and into the spreadsheet, is only tested.
4. **That list never has a month before a company existed,** or after it ceased to.
5. **A rejected document covers nothing,** and no document covers the months that were reported missing from it.

The rest is only tested: the counts and drawings, the three open stages, which months a new waiver takes in, the forms, reading typed months and file names, saving, and Undo. Random histories are run beside a plain model, and the counts, the timeline's gaps and the letter's own text are compared with it at each step. Page tests read back what's shown, and compare it with answers that were worked out by hand.

## Where the brief was silent

- **Stages follow the documents.** A card goes to Partly answered with its first months, and to In review when nothing is missing. You can begin a review sooner, and its gaps stay in the follow-up. Only a person closes a card. A move that would be untrue is refused, with the reason.
- **A card in review goes back** if it loses a month, as a closed one does.
- **A document has one subject and one run of whole months.** It counts toward every request on that subject, however the subject's letters were capitalized. Log a mixed bundle once for each subject.
- **A waiver needs a reason, and is for one request.** It takes in only the months that are missing when it's granted, so it can't hide a later rejection of the others. Changing a request's subject drops its waivers.
- **A request of every company** takes in a subsidiary that's added later, and reopens if it has to. A document covers only the companies that it was logged for.
- **A company's first and last months are both required.** Months that are still to come are asked for like any others, if a request includes them.
- **If two requests lack the same month,** the follow-up lists it under both.
- **The reasons for sending a document back stay out of the follow-up** unless you tick the box, since they may have been written for the team.

## The code

site/src/rules/ has the rules, with no vars or views. store.stet holds the open deal and its history, views/ has the screens, and forms/ has the dialogs. Each file's tests are beside it. saved/ records the layout of a saved deal, so run `stet accept` after changing that.

The page uses Stet's look, icons, data_table, sortable, undo, uploads, dialog, toasts, menus, tooltips, combobox and shortcuts. It leaves out tabs, since each screen has an address and is reached by a link; range_slider, since months are quicker and more exact to type; and panes, since nothing needs resizing. The timeline isn't a data_table, because its blocks span any number of months.
