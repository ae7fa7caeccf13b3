# Reviews

## 9 January 2027, at c2ca60f

I read the spec, the README and all the code, and drove the built page in Chromium with real clicks, keys and clipboard. There's no spreadsheet program here, so I wrote the pasted text myself.

- **The proved rules, on the page.** I opened 40 random deals as backups, and made three random changes to each: a rejection, a report, a deletion, a company's dates or its removal. The stages and the follow-up matched a separate model at all 160 points, which had 198 "Every company" lines among them.
- **Sheets.** I tried odd months, days, Refs and quotation marks, a sheet that repeats earlier rows, and the download of rows to mend. With 20 companies and 100 requests, a preview took 2 s for 3,000 rows, 4 s for 10,000 and 11 s for 21,600. Saving took under 2 s.
- **The rest.** I tried double clicks, dragging, keys in an open form, two tabs, a killed browser, a backup that was cut short, replacing the deal and undoing that, and the copied letter against the screen.

### Bugs, worst first

Each begins from the example deal.

**1. Ditto marks in a pasted sheet lose a row, and give its months to another document.** Paste this into Import documents, with tabs for the bars. Each Folder cell holds one quotation mark.

    Ref|Name|Folder|Subject|Companies|Months
    1|Tern March.pdf|"|Payroll|Tern Freight|Mar 2025
    2|Puffin Q4.pdf|"|Payroll|Puffin Couriers|Q4 2026

- *Right:* two New rows, as the same cells give from a CSV file, or else a refusal of the whole sheet. The README says that other columns are ignored, and that each row has a kind.
- *Seen:* one New row and no warning. It's "Tern March.pdf", read as Payroll for **Puffin Couriers, Oct–Dec 2026**. "Puffin Q4.pdf" is in no count. Once that's saved, R-2 can be closed on the wrong document, and the follow-up still asks Tern for Mar 2025.
- If the marks are in the last column, the second row just vanishes, and the later rows' numbers are one too low. That happens to requests too, so one is never asked for.
- A pasted title of `"Project Falcon"` loses its quotation marks. The same cell from a CSV file keeps them, and is then New again.

**2. A double click on Withdraw takes back two waivers.** On R-2, use "Waive what's left…" for Oct 2026, and again for Nov 2026. Double-click the first waiver's Withdraw.

- *Right:* October's waiver goes, and 2 months are missing. Nobody chose November's.
- *Seen:* both go, with their reasons and dates, and 3 months are missing. That was so with 80, 200 and 350 ms between the clicks. There's one notice, "Withdrew the waiver.", and its Undo brings back only November's.

**3. A range with one end is read as just that end.** Import this request.

    Title|Subject|Companies|Months
    Tax returns|Tax|Tern Freight|>2023

- *Right:* Held, as `2023+`, `2023 -` and `≥2023` are. The README says that a range needs both ends.
- *Seen:* New, for Jan–Dec 2023, and the follow-up asks for that year, which is one that the cell leaves out. `<2025` is read as 2025, `>= Mar 2024` as March alone, and `2023...` as 2023 alone. A form reads `>2023` in the same way. Both show their reading, but neither warns.

### For the owner to decide

I saw each of these. They follow the README, or it doesn't say, but they could hurt.

- **A renumbered data room can undo a rejection.** Import "3.1 Puffin Q4.pdf" with Ref 3.1, and reject it. Next week's row, "3.2 Puffin Q4.pdf" with Ref 3.2, is New with no note, since its name changed with its Ref. It would fill R-2. And if a sound document is renumbered, it comes in twice, so rejecting one copy leaves its months covered by the other.
- **A document with no Ref hides every row with its name.** Rows for Tern's and Puffin's own "Board pack.pdf" are both Known. They're pointed out as differing, but can't be ticked, and aren't in the download. A row named for the rejected "Freezer logs.csv" is Known with no note, though it may be the corrected copy.
- **A renamed request is imported again,** as New, under its old title. The README warns of this only for documents.
- **A day of receipt may be in the future.** With 4 Jan 2072 typed for 2027, a document for 2024–2062 saves with no tick and no warning, by form or by import.
- **"Every company" means the companies on the board, and the seller can't see those.** Remove Saltmarsh Marine, which ceased in Jun 2025, and R-3 says "Every company: Nov–Dec 2026".
- **A cell past the last column holds a row only if row 1 is shorter.** Choose a file with `Name;Subject;Months;Companies` and `both.pdf;Payroll;Q2 2025;Tern Freight;Puffin Couriers`, and the row is Held. Paste its download back unmended, as a rectangle of cells, and it's New for Tern alone.
- **A guess can be the opposite of a name.** "Tern payroll pre-2025.pdf" is guessed to be for 2025, and "Tern payroll 2025 excl Puffin.pdf" to be for Puffin too. The one tick for all guesses takes both.
- **A company may be named "Every company", or have a semicolon in its name.** The letter then has lines such as "Every company, Smith; Jones: Jun–Dec 2026", and a sheet can't name "Smith; Jones".

## 9 January 2027, a second look, at 7f62f91

The code hasn't changed since the review above, so its three bugs stand. I drove the built page in Chromium, and looked where that review didn't.

- **Filling in forms.** I tried company names and subjects that are typed and not picked, odd days of receipt, pasting a cell along with its picture, and a queue of dropped files with Skip, Escape and Enter held down. I also tried Back with a form open, a double click on Close, and dragging a card while another tab deleted its document.
- **Storage.** I filled it, with one tab and with two, and opened a backup that's too large for it. No saved work was overwritten, and the page warned each time.
- **Daily use of a large deal.** With 20 companies, 63 requests and 3,000 documents, each step took under a second. With 100 requests and 21,600 documents, opening or saving took 2 to 4 s, and each key in the company form took 0.9 s.
- **The rest.** I tried CSV files with a byte-order mark, bare CRs or UTF-16, cells with line breaks, capitals in other alphabets, two far time zones, bad addresses, a phone's width, and print styles in dark mode with a notice showing.

### Bugs, worst first

Each begins from the example deal.

**1. A company that's typed in full, but not picked, is left out with no warning.** Choose New request. Give it the title and subject "Minutes", and untick Every company. Under Companies, type `Harbourline Holdings` and press Enter, then type `Tern Freight` and press Tab. Give it 2025, and add it.

- *Right:* a request of both companies, with Tern's 12 months missing, or else a refusal. Both names are in the field as it's saved, and the Subject field does keep what's typed in it.
- *Seen:* R-10 is of Harbourline Holdings alone. It goes to In review at "100%", and closes. Tern is never asked. The only sign is that Tern's name is plain text and not a chip, since the preview and the notice name no companies.
- A report goes wrong in the same way. On R-9, click Tern's block, choose Report months missing, type `Puffin Couriers` beside Tern's chip, and report Q4 2026. The follow-up asks only Tern, and Puffin's three months still count as received.
- So does a document, which is logged for the chips alone.

**2. A tab whose save has failed takes changes after it has missed another tab's.** This is rare, and the tab does go on saying that it couldn't save. Open two tabs. In the first, import 26,000 documents, which is more than the browser will store. In the second, reject "Board pack.pdf", which reopens R-8. In the first, close R-9.

- *Right:* the change is refused, and the tab says that another has changed the deal. The README promises that for "any change from a tab that had missed another's".
- *Seen:* "Moved R-9 to Closed." That tab still has R-8 closed on the rejected document, and its follow-up leaves R-8 out. Nothing says that it's behind.
- I also filled the storage by hand, and freed it before the second tab's change. The first tab then took a new request, still couldn't save it, and lost it on a reload.

### For the owner to decide

I saw each of these. They follow the README, or it doesn't say, but they could hurt.

- **Ctrl+Z can take back a rejection unseen.** Reject "Board pack.pdf", go to Import documents, tick a row, and press Ctrl+Z to untick it. The tick stays. The rejection and its reason go, and R-8 is Closed again. Undo has no notice, so nothing on that screen says so.
- **A mixed bundle can't be imported once for each subject,** though the README says to log one that way. Its second row has the same Ref, so it's Held as a repeat, and is Known once the first is saved. It has to be given a made-up Ref, or be logged by its form.
- **A Ref of "n/a" is a Ref.** Once one such row is saved, every later one is Known, whatever its name. It's pointed out as differing, but can't be added.
- **A column with nearly the right name is ignored, and the preview doesn't say which were.** With "Received on", which is the form's own label, a row is New and dated today. So a document for all of 2025 that came on 2 Apr 2025 gets past the "looks ahead" tick. With "Company" and "Period", the row's cells give way to guesses from its name.
- **Removing a request's only company makes it ready to close.** Remove Kestrel Cold Storage, and the notice is "Ready for review: R-7." Add Kestrel again, and R-7 still asks nobody, says that every required month is received or waived, and closes.
- **The Reopened mark can outlast its cause.** Reject "Consolidation workbook.xlsx", and then accept it after all. R-3 still says that the workbook "was rejected".
- **Turkish capitals make a second subject.** A document on "KİRA" doesn't count toward a request on "Kira", though the README says that capitals don't matter. The preview does say that it serves no request. German, Greek and French ones matched.
