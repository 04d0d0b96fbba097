# Reviews

## 2027-01-08, of 0623344

Each case starts from the sample site, and was seen in Chromium, with real clicks and keys.

### Bugs, worst first

**1. In an export, a section inside another block collapses in a wide window.**
- Input: on *Plant care*, select the Section in the layers, and choose Wrap in → Section (or Stack, or Card). Export the page, and open it in a window 1920 wide, and then 2560.
- Right answer: three cards side by side, as on the canvas, where each is about 300px wide. A wider window shouldn't leave less room, and the export should be the page that was built.
- What it did: the cards are 297px wide at 1200 and 226px at 1440. At 1920 they're stacked in one strip, 255px wide. At 2560 each is 34px wide and over 1,200px tall. The canvas looks right in a window of 1920, so the builder gets no warning.

**2. A paste in a teammate's site can bring a different master, with no warning.**
- Input: on *Plant care*, select "Three habits", shift-click "Turn the pot", make a master "Habits", and save a backup. That's the teammate's. Start again from the sample, select the first Card on *Plant care*, make a master "Tip", and copy it. Open the backup, go to *Jobs*, select the title, and paste.
- Right answer: the one card that was taken, or a refusal that says Tip isn't in this site. The ticket says that copies "stay linked to their masters", and that a paste which can't be done changes nothing and says why.
- What it did: it pasted Habits, with all three cards, and showed no message. README.md's rule for matching masters allows this, but two people who start from one site and each make a master can easily meet it.

**3. A paste is refused because its master "isn't in the site any more", though it is.**
- Input: on *Jobs*, select "Write to us", and cut. Open the master Button, select its button, make a master of that called "Base button", and publish. The review says that 0 pages change and every override is kept. Rename Button to "Shop button". On *Jobs*, select the title, and paste.
- Right answer: "Write to us" is pasted, as a copy of Shop button. It's the same site, the master hasn't gone and no override has lost its block, so none of README.md's reasons to refuse applies.
- What it did: "Nothing was pasted. It has a copy of Button, which isn’t in the site any more." The cut block is on no page. Renaming the master back to Button lets it be pasted, but nothing says so.

### For the owner to decide

README.md allows each of these, but they could hurt someone.
- **Publishing can strand what was cut.** On *Shop*, cut the second Bestsellers in the layers. Delete Plant card's price, and publish. The review lists 2 orphans, and not the 3 in the cut row. Paste then refuses the whole row, with all 19 overrides, and suggests copying it again, though it's on no page. The only way back is to Undo the publish, and all that was done since. Should the review warn of this, or Paste offer to drop just those overrides?
- **A master can be deleted while its only copy is cut.** There's no warning, and Paste is then refused.
- **A reload between Cut and Paste loses the blocks for good,** since it clears Undo too. The ticket asks that a reload forget them. Should the browser ask first?
- **A link to `/` or `./` is never listed as dead.** Delete *Home*, and link a button to `/`. Export lists index.html as dead, but not `/`, and the inspector doesn't warn of it.

### Also tried, with no bug found

- Cut, Copy and Paste: twice over, from the layers, with the focus in each kind of field, behind the review and Export, and after another tab had discarded the draft.
- Detaching and moving blocks in a draft and then publishing, moving orphans while a copy is cut, and *Adopt all*, with every page compared before and after.
- Columns of 2 to 7 blocks, of ten sorts and in eleven surroundings, at 31 widths from 320 to 3840, with the exports' style sheet. Only bug 1 showed.
- 26 odd links against the exported files, markup as words, replacing the site and restoring it from a backup, and a backup that's cut short.
- A site of 200 pages. Opening it took about 2 seconds. Typing, a review with 260 orphans and the ZIP each took under one.
- 2,200 more of the random sessions in sessions.tests, with new seeds and twice the steps, and 300 random steps on the page.

## 2027-01-08, a second review, of c14982b

The code is as it was in the review above, so this one looked elsewhere. Each case starts from the sample site, and was seen in Chromium, with real clicks and keys.

### Bugs, worst first

**1. Hiding a copy and showing it again discards an override, and a hidden card reaches the export.**
- Input: on *Plant care*, select "Check before you water", shift-click "Go up one size", and make a master "Habits". In the layers, select its second Card, and Hide. The copy now has 1 override. Select the Habits row, Hide, and then Show.
- Right answer: two cards and 1 override, as before. README.md says that showing what's hidden "brings it back with all its overrides".
- What it did: all three cards show, and the copy has no overrides. "Turn the pot" is back in plant-care.html. There's no message.
- It happens the other way round too. Hide that Card in the master and publish, and show it in the copy. After Hide and Show on the copy's row, the card is missing, and the override has gone.

**2. After a site is updated from a new ZIP, visitors still get the old pages.**
- Input: download the ZIP, unpack it with `unzip`, serve the folder with `python3 -m http.server`, and visit shop.html. In the builder, change *Shop*'s "From $45" to "From $49.99". Download the ZIP again, and unpack it over the first. Visit shop.html again, and reload.
- Right answer: $49.99, at least after the reload. Export says that "any host can serve" these files.
- What it did: $45 both times. Every file in both ZIPs is dated 1 January 1980. On the second visit the browser didn't ask the server at all, and on the reload the server answered 304 Not Modified. Only a hard reload showed the new price. This takes a host that keeps the files' dates, and only that one server was tried.

**3. *Adopt all* links blocks that were left alone.**
- Input: in Lookalikes, choose *Leave alone* for both Plant cards on *Spring sale*. On that page, duplicate the Sunflower kit's Card. Go back to Lookalikes, and *Adopt all*.
- Right answer: those two cards stay hand-built, or the list says that this would link them. README.md says that leaving a lookalike alone "covers all that's inside it".
- What it did: "Show 2 left alone" vanished, and the list offered their section as Bestsellers, with no word of the two cards. *Adopt all* linked both. Changing Plant card's button to "Buy" and publishing then changed them too.
- It also happens to what's inside one. Leave *Press*'s Footer alone, and duplicate its "© 2024 Fern & Field". The Logo and the Newsletter in it are then offered.

**4. Shift-click does nothing inside a copy, if the first click was on a master's block.**
- Input: on *Shop*, select "Lemon tree", and shift-click "From $45".
- Right answer: the whole copy is selected. README.md says that a selection "that takes in a master's block grows to the whole copy".
- What it did: only "Lemon tree" stays selected. Hide and Delete hide just that line, and Cut is refused. With a Caption added after the price, the order of the clicks decides: the Caption and then the price selects the whole copy, but the price and then the Caption selects only the price.

**5. A Divider in a Row or a Bar is invisible.**
- Input: open the master Header, select "Care", and choose Add block → Divider. Or on *Jobs*, select "See the details" and do the same.
- Right answer: a line that can be seen, as in every other layout block.
- What it did: it's 0px wide, on the canvas and in exports, so it only leaves a gap. Header's review says that 20 pages change, with "1 added".

### For the owner to decide

README.md allows each of these, or doesn't say, but they could hurt someone.
- **A new page can take over a deleted page's links.** Add a page "Магазин", which gets page.html, and link a button to it. Delete the page, and Export lists the link as dead. Add "Контакты": it gets page.html too, and the warning goes, so the shop's link leads to the contacts. Titles with no ASCII letters or digits all compete for that name. Should a name that's still linked to be held back, as index.html is?
- **A file name can't be chosen or changed.** "Über uns" is ber-uns.html for good, and a duplicate of *Jobs* is jobs-copy.html whatever it's renamed to.
- **A copy that's hidden whole can come back.** On *Home*, hide Testimonial. In that master, add a Paragraph with nothing selected, and publish. *Home* shows the paragraph by itself. The review does list the page.
- **Replace promises more than Undo keeps.** It says that Undo can bring the site back "until you reload or close this tab". Start a blank site, and then add a block in a second tab. Undo is disabled in the first, and the old site is lost.
- **Clearing the browser's site data also wipes an open tab.** It turns into the sample at once, with no message, though it held the last copy of the work. Should it offer a backup first?
- **Duplicate page forgets what was left alone or detached.** Leave every lookalike alone, and duplicate *Spring sale*. Three are offered again.
- **Unwrap on a hidden block shows all that it held,** with no message.

### Also tried, with no bug found

- 7,100 random steps on the page in 43 sessions, with drags in the layers, keys, pastes, moved orphans and publishing. Nothing panicked, and no Detach, Adopt or Make master changed the canvas. After each session its backup was accepted, and undoing and redoing everything gave the first site and the last.
- The canvas against the export, for 40 random pages at widths 390 and 1200. Every block had the same place, size, colors and font, and none stuck out past its parent's right edge. No Section or Bar was inside another block, since the review above covers that.
- Delete, Undo and Duplicate keys behind dialogs, keys in the Style and Link fields, and double clicks on Adopt, Detach, Move and Review.
- Typing through an IME, very fast, and past the master's own words. Control characters and half an emoji as words, across a reload.
- Storage that's blocked, a saved site that's unreadable and too big to set aside, and a backup that's indented and has a byte order mark.
- Detaching and making a master in a draft that has a loop, and pasting a cut block after its overrides were moved to another.
- The review on a phone and in dark mode, a page of 400 cards, and a review with 3,618 orphans. The slowest step took 1.5 seconds.
