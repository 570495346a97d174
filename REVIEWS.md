# Reviews

## 2027-01-09, of 7cd2aae, after Skip and Put back

**No bug found.**

### What was tried

- **The rules, including the proved ones.** 300 runs of the practice trove and one each of troves 1 to 20 had 120 random steps of skipping, putting back, retrying, promoting, moving workers and working. After every step, "complete", "Ready now" and the unread counts agreed with a separate count, and the ready time for all folders was the finishing time. No skipped file got work, and every run completed once its files were put back.
- **The page, in Chromium.** The first trove was played at 16× through its retries to the ending. Also tried were a skip across a deadline, double clicks on Retry, Skip and a bin, dragging a worker at 16×, a tree left open while it grew, the shortcut keys inside a tree, and a tree on a touch screen.
- **Searches.** Grouped sums, accents, emoji, markup, invisible characters, 3,000 words, and one word of 100,000 letters.
- **Saved searches.** Two tabs, a reload, two removals at once, Undo after Start over and over an open folder, and full storage, which the page reports.

### For the owner to decide

Each of these follows a ticket or README.md, but could mislead someone.

1. **Should skipping make a blind spot look smaller?** In the first trove at Mon 10:10, skip the six zip files in Dakar permits. Nothing more has been read, but Moussa's empty search goes from "About 515 more are expected here" to "About 299", and "the real share" from 14% to 16%. His count of known unread documents stays right. His card doesn't mention the skips until nothing else is waiting, and promises "Ready in about 13 h 57 min" of folders that won't be complete then. The ticket takes skipped files out of the estimate, but these sentences tell a reporter what the search couldn't see.
2. **Should a deadline be met by skipping the story?** In the practice trove, retry private.zip at Mon 08:14. Skip it at 08:19, press R so that the clock has work, step a minute, and put it back. Lucía has "Deadline met" for good, with no hits filed. Without the skip she also files no hits, and has "Deadline missed".
3. **Should "what the reporters missed" count hits that came after they filed?** Run the first trove with no steering, retry to the end, and show it. It says "Moussa missed nothing in the folders searched", while his card says that he filed no hits and 5 have turned up since.
4. **Should more ways of writing a sum find it?** In the first trove at Mon 10:10, `66,700` has 1 hit. `$66,700.00`, `66'700` and 66 700 with a thin space each have none.
5. **Should two Undos restore the order?** With paint, wages and fuel saved, remove wages and then paint, and undo them in that same order. The list is wages, paint, fuel. Nothing is lost.

### Small things

- "How it works" opens scrolled past its heading in a short window, at 1366×660 as well as on a phone.
- A double click on Skip skips the file and puts it straight back.

## 2027-01-09, of efc006b, where the review above didn't look

**One bug found, a small one.**

### Bug

**On a high-resolution screen, about one click in ten on the tiles opens a different document from the one that's pointed at.**

- **Input.** Start Chromium with `--force-device-scale-factor=2` and a page 1440 wide, and pause the first trove at Mon 10:10. In the Lisbon file room, point at the left edge of the sixth tile in the sixth row, which was at (323.5, 672). That tile is highlighted, and the caption says scan-2015-752.tif. Click without moving.
- **The right answer** is the dialog of scan-2015-752.tif. README.md says "Click a tile for its text and locations", and the highlight and the caption say which tile that is.
- **What it did.** It opened scan-2021-205.tif, the tile to the left. That's also a scan that's "To read", with a Skip button, so it's easy to skip the wrong file. At a tile's top edge it opens the one above: (330, 683.5) shows scan-2024-388.tif and opens scan-2011-697.tif.
- **How often.** Of 200 mouse clicks on random screen pixels in two folders, 20 opened the wrong document at a scale of 2, 26 at 1.25, and none at 1.

### What else was tried

- **The built page, in Chromium.** Six runs had 250 random clicks, keys and searches each. After each one, the legend, the stages, the tiles, the blind spots, the standings and Tom's ready time agreed with one another, and nothing panicked.
- **The tables.** Sorting, paging while the pile grows, and Retry all or Start over from a later page.
- **The keyboard.** Moving a worker, with B or Start over while one is picked up, and the shortcuts with modifier keys and in a menu.
- **Saved searches.** Blocked storage is reported, and an unreadable list is kept aside when a new one is saved. 16× keeps its pace with 50 saved searches, and about 70% of it with 200.
- **Other troves.** 1,000 seeds from across the range of "With a new trove" all reach the opening minute, with no repeated name and no zip file in a zip file.
- **Ready times.** With each stage of the first trove emptied in turn, "Not ready until someone is on…" was said of just the folders that then never completed. No "at least" in an unsteered practice run was longer than the real wait.
- **Looks.** Widths from 320 to 1280, dark mode and forced colors.

### For the owner to decide

1. **Should emptying the search box forget its folders?** In the first trove at Mon 10:10, open Moussa's search and delete its words. The page looks as it did at the start, with the saved searches and all twelve folders. Type `halcyon`, and it has "No hits", since it's still limited to his three folders, which only now show again. After Escape, the same word has 6 hits.
2. **Should a saved search's card name its folders?** Save `rust` for the Legal drive, and again for Chairman's mail. Both cards are headed “rust” and "1 folder". One has 64 hits and the other none, and only opening them tells which is which.

### Small things

- A ready time can be further out than README.md's table for troves 1 to 100 suggests. In trove 111 with her folders promoted, Katrin is promised 383 minutes and needs 194, which is +97%. The table's worst for her is +61%.
- The Duplicates tab says "Skipping 77 copies" when nothing has been skipped with the Skip button.
- After Retry in the dialog of a file from the Failed tab, the keyboard's focus is on nothing, even once the dialog is closed.
- At 320 wide, the page scrolls a little sideways.
- With forced colors, as in Windows' high contrast, the bars and the legend's colors vanish, so the tiles have no key.
