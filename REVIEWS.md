# Reviews

## 9 January 2027, at c2ca60f

I read the spec, the README and all the code, and drove the built page in Chromium with real clicks, keys and clipboard. There's no spreadsheet program here, so I wrote the pasted text myself.

- **The proved rules, on the page.** I opened 40 random deals as backups, and made three random changes to each: a rejection, a report, a deletion, a company's dates or its removal. The stages and the follow-up matched a separate model at all 160 points, which had 198 "Every company" lines among them.
- **Sheets.** I tried odd months, days, Refs and quotation marks, a sheet that repeats earlier rows, and the download of rows to mend. With 20 companies and 100 requests, a preview took 2 s for 3,000 rows, 4 s for 10,000 and 11 s for 21,600. Saving took under 2 s.
- **The rest.** I tried double clicks, dragging, keys in an open form, two tabs, a killed browser, a backup that was cut short, replacing the deal and undoing that, and the copied letter against the screen.

### Bugs, worst first

Each begins from the example deal.

**1. Ditto marks in a pasted sheet lose a row, and give its months to another document.** Paste this into Import documents, with tabs for the bars. Each Folder cell holds one quotation mark.

    Ref|Name|Folder|Subject|Companies|Months
    1|Tern March.pdf|"|Payroll|Tern Freight|Mar 2025
    2|Puffin Q4.pdf|"|Payroll|Puffin Couriers|Q4 2026

- *Right:* two New rows, as the same cells give from a CSV file, or else a refusal of the whole sheet. The README says that other columns are ignored, and that each row has a kind.
- *Seen:* one New row and no warning. It's "Tern March.pdf", read as Payroll for **Puffin Couriers, Oct–Dec 2026**. "Puffin Q4.pdf" is in no count. Once that's saved, R-2 can be closed on the wrong document, and the follow-up still asks Tern for Mar 2025.
- If the marks are in the last column, the second row just vanishes, and the later rows' numbers are one too low. That happens to requests too, so one is never asked for.
- A pasted title of `"Project Falcon"` loses its quotation marks. The same cell from a CSV file keeps them, and is then New again.

**2. A double click on Withdraw takes back two waivers.** On R-2, use "Waive what's left…" for Oct 2026, and again for Nov 2026. Double-click the first waiver's Withdraw.

- *Right:* October's waiver goes, and 2 months are missing. Nobody chose November's.
- *Seen:* both go, with their reasons and dates, and 3 months are missing. That was so with 80, 200 and 350 ms between the clicks. There's one notice, "Withdrew the waiver.", and its Undo brings back only November's.

**3. A range with one end is read as just that end.** Import this request.

    Title|Subject|Companies|Months
    Tax returns|Tax|Tern Freight|>2023

- *Right:* Held, as `2023+`, `2023 -` and `≥2023` are. The README says that a range needs both ends.
- *Seen:* New, for Jan–Dec 2023, and the follow-up asks for that year, which is one that the cell leaves out. `<2025` is read as 2025, `>= Mar 2024` as March alone, and `2023...` as 2023 alone. A form reads `>2023` in the same way. Both show their reading, but neither warns.

### For the owner to decide

I saw each of these. They follow the README, or it doesn't say, but they could hurt.

- **A renumbered data room can undo a rejection.** Import "3.1 Puffin Q4.pdf" with Ref 3.1, and reject it. Next week's row, "3.2 Puffin Q4.pdf" with Ref 3.2, is New with no note, since its name changed with its Ref. It would fill R-2. And if a sound document is renumbered, it comes in twice, so rejecting one copy leaves its months covered by the other.
- **A document with no Ref hides every row with its name.** Rows for Tern's and Puffin's own "Board pack.pdf" are both Known. They're pointed out as differing, but can't be ticked, and aren't in the download. A row named for the rejected "Freezer logs.csv" is Known with no note, though it may be the corrected copy.
- **A renamed request is imported again,** as New, under its old title. The README warns of this only for documents.
- **A day of receipt may be in the future.** With 4 Jan 2072 typed for 2027, a document for 2024–2062 saves with no tick and no warning, by form or by import.
- **"Every company" means the companies on the board, and the seller can't see those.** Remove Saltmarsh Marine, which ceased in Jun 2025, and R-3 says "Every company: Nov–Dec 2026".
- **A cell past the last column holds a row only if row 1 is shorter.** Choose a file with `Name;Subject;Months;Companies` and `both.pdf;Payroll;Q2 2025;Tern Freight;Puffin Couriers`, and the row is Held. Paste its download back unmended, as a rectangle of cells, and it's New for Tern alone.
- **A guess can be the opposite of a name.** "Tern payroll pre-2025.pdf" is guessed to be for 2025, and "Tern payroll 2025 excl Puffin.pdf" to be for Puffin too. The one tick for all guesses takes both.
- **A company may be named "Every company", or have a semicolon in its name.** The letter then has lines such as "Every company, Smith; Jones: Jun–Dec 2026", and a sheet can't name "Smith; Jones".
