# Reviews

## 2027-01-09, of 7cd2aae, after Skip and Put back

**No bug found.**

### What was tried

- **The rules, including the proved ones.** 300 runs of the practice trove and one each of troves 1 to 20 had 120 random steps of skipping, putting back, retrying, promoting, moving workers and working. After every step, "complete", "Ready now" and the unread counts agreed with a separate count, and the ready time for all folders was the finishing time. No skipped file got work, and every run completed once its files were put back.
- **The page, in Chromium.** The first trove was played at 16× through its retries to the ending. Also tried were a skip across a deadline, double clicks on Retry, Skip and a bin, dragging a worker at 16×, a tree left open while it grew, the shortcut keys inside a tree, and a tree on a touch screen.
- **Searches.** Grouped sums, accents, emoji, markup, invisible characters, 3,000 words, and one word of 100,000 letters.
- **Saved searches.** Two tabs, a reload, two removals at once, Undo after Start over and over an open folder, and full storage, which the page reports.

### For the owner to decide

Each of these follows a ticket or README.md, but could mislead someone.

1. **Should skipping make a blind spot look smaller?** In the first trove at Mon 10:10, skip the six zip files in Dakar permits. Nothing more has been read, but Moussa's empty search goes from "About 515 more are expected here" to "About 299", and "the real share" from 14% to 16%. His count of known unread documents stays right. His card doesn't mention the skips until nothing else is waiting, and promises "Ready in about 13 h 57 min" of folders that won't be complete then. The ticket takes skipped files out of the estimate, but these sentences tell a reporter what the search couldn't see.
2. **Should a deadline be met by skipping the story?** In the practice trove, retry private.zip at Mon 08:14. Skip it at 08:19, press R so that the clock has work, step a minute, and put it back. Lucía has "Deadline met" for good, with no hits filed. Without the skip she also files no hits, and has "Deadline missed".
3. **Should "what the reporters missed" count hits that came after they filed?** Run the first trove with no steering, retry to the end, and show it. It says "Moussa missed nothing in the folders searched", while his card says that he filed no hits and 5 have turned up since.
4. **Should more ways of writing a sum find it?** In the first trove at Mon 10:10, `66,700` has 1 hit. `$66,700.00`, `66'700` and 66 700 with a thin space each have none.
5. **Should two Undos restore the order?** With paint, wages and fuel saved, remove wages and then paint, and undo them in that same order. The list is wages, paint, fuel. Nothing is lost.

### Small things

- "How it works" opens scrolled past its heading in a short window, at 1366×660 as well as on a phone.
- A double click on Skip skips the file and puts it straight back.
