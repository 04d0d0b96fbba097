# Reviews

## 2027-01-08, of 0623344

Each case starts from the sample site, and was seen in Chromium, with real clicks and keys.

### Bugs, worst first

**1. In an export, a section inside another block collapses in a wide window.**
- Input: on *Plant care*, select the Section in the layers, and choose Wrap in → Section (or Stack, or Card). Export the page, and open it in a window 1920 wide, and then 2560.
- Right answer: three cards side by side, as on the canvas, where each is about 300px wide. A wider window shouldn't leave less room, and the export should be the page that was built.
- What it did: the cards are 297px wide at 1200 and 226px at 1440. At 1920 they're stacked in one strip, 255px wide. At 2560 each is 34px wide and over 1,200px tall. The canvas looks right in a window of 1920, so the builder gets no warning.

**2. A paste in a teammate's site can bring a different master, with no warning.**
- Input: on *Plant care*, select "Three habits", shift-click "Turn the pot", make a master "Habits", and save a backup. That's the teammate's. Start again from the sample, select the first Card on *Plant care*, make a master "Tip", and copy it. Open the backup, go to *Jobs*, select the title, and paste.
- Right answer: the one card that was taken, or a refusal that says Tip isn't in this site. The ticket says that copies "stay linked to their masters", and that a paste which can't be done changes nothing and says why.
- What it did: it pasted Habits, with all three cards, and showed no message. README.md's rule for matching masters allows this, but two people who start from one site and each make a master can easily meet it.

**3. A paste is refused because its master "isn't in the site any more", though it is.**
- Input: on *Jobs*, select "Write to us", and cut. Open the master Button, select its button, make a master of that called "Base button", and publish. The review says that 0 pages change and every override is kept. Rename Button to "Shop button". On *Jobs*, select the title, and paste.
- Right answer: "Write to us" is pasted, as a copy of Shop button. It's the same site, the master hasn't gone and no override has lost its block, so none of README.md's reasons to refuse applies.
- What it did: "Nothing was pasted. It has a copy of Button, which isn’t in the site any more." The cut block is on no page. Renaming the master back to Button lets it be pasted, but nothing says so.

### For the owner to decide

README.md allows each of these, but they could hurt someone.
- **Publishing can strand what was cut.** On *Shop*, cut the second Bestsellers in the layers. Delete Plant card's price, and publish. The review lists 2 orphans, and not the 3 in the cut row. Paste then refuses the whole row, with all 19 overrides, and suggests copying it again, though it's on no page. The only way back is to Undo the publish, and all that was done since. Should the review warn of this, or Paste offer to drop just those overrides?
- **A master can be deleted while its only copy is cut.** There's no warning, and Paste is then refused.
- **A reload between Cut and Paste loses the blocks for good,** since it clears Undo too. The ticket asks that a reload forget them. Should the browser ask first?
- **A link to `/` or `./` is never listed as dead.** Delete *Home*, and link a button to `/`. Export lists index.html as dead, but not `/`, and the inspector doesn't warn of it.

### Also tried, with no bug found

- Cut, Copy and Paste: twice over, from the layers, with the focus in each kind of field, behind the review and Export, and after another tab had discarded the draft.
- Detaching and moving blocks in a draft and then publishing, moving orphans while a copy is cut, and *Adopt all*, with every page compared before and after.
- Columns of 2 to 7 blocks, of ten sorts and in eleven surroundings, at 31 widths from 320 to 3840, with the exports' style sheet. Only bug 1 showed.
- 26 odd links against the exported files, markup as words, replacing the site and restoring it from a backup, and a backup that's cut short.
- A site of 200 pages. Opening it took about 2 seconds. Typing, a review with 260 orphans and the ZIP each took under one.
- 2,200 more of the random sessions in sessions.tests, with new seeds and twice the steps, and 300 random steps on the page.
