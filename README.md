# Motif

Motif is a small site builder for a team whose pages repeat the same cards, banners and footers. You make such a section once, as a *master*, and place *copies* of it on your pages or inside other masters. Each copy can *override* words, colors and links for itself, hide blocks, and have *additions* of its own. When you change a master, Motif first shows you every page that would change, and any *orphans*, which are overrides and additions that would lose their block.

It runs in the browser, with no server, and exports plain HTML files.

## Starting it

You need Stet, and Node 22.15 or later. Run this in the project's folder, and open http://127.0.0.1:8080.

    stet run --watch

Motif opens with a twenty-page sample site for a plant shop. Your work is saved in the browser as you go, and *Save backup* gives you a file to keep or to hand to a teammate. Stet's pages are experimental, and Motif has only been tried in Chromium.

## Changing a master everywhere

1. Choose **Masters**, and open **Plant card**.
2. Click its button, and change **Words** to "Buy now". The bar below says "This draft would change 8 of 8 pages."
3. Press **Review and publish**. The review says "8 pages change. It also changes inside Bestsellers." and "Every override is kept."
4. Press **Publish**. Then choose **Pages**, and open **Shop**. All six cards say "Buy now", and Lemon tree keeps its own price, "From $45".
5. Press **Export**, choose **Shop**, and press **Download this page**. In shop.html, Lemon tree's button still leads to lemon-tree.html.

The two cards on Spring sale still say "Take a look", because they were built by hand. Motif lists such blocks under **Lookalikes**, where you can *adopt* them as copies.

To make a master of your own, click a block, shift-click to select more, and press **Make master**. The buttons above the canvas add blocks and place copies, and the layers on the left let you drag blocks around. The inspector on the right changes a block, resets a copy's overrides, or *detaches* a copy from its master. Ctrl+K (⌘K on a Mac) finds pages, masters and commands, and shows their keys.

## What's proved, and what's only tested

Stet's proofs hold for every input on which the code finishes. They don't cover what's drawn on screen, what each button calls, or the order of blocks after an edit. Overrides find their blocks by id, and it's only tested that a new id is unused.

| Promise | What's proved | What's only tested |
|-|-|-|
| An override survives any master edit that keeps its block. | Each edit keeps the blocks that it doesn't remove, and publishing keeps the overrides on them. A copy shows each override wherever its block has moved, though a hidden copy stays hidden. Setting or resetting one changes nothing else. | The block that you clicked is the one that changes. A waiting draft keeps a block that a master inside it gains. |
| An addition survives as long as its layout block does. | Publishing keeps it with all that it holds, and it's on the page exactly once. *Reset all* removes only its copy's overrides and additions. | It lands in the right place, and is counted and named correctly. No saved draft has an orphaned one. |
| Orphans are listed before they're discarded. | The review lists each orphan in the site once, and nothing else. A draft with no loop is published just when all were listed, and nothing else is lost. Moving orphans is offered only from a lost block to a suitable new one, and changes only ids in the draft. | The list that's used is the one that you ticked. Every replacement is offered, and a move orphans nothing more. |
| A change is previewed before it spreads. | A draft changes no page or published master. The review lists just the pages that will change, each as it is and as it will be. | The review's order, counts, marks and list of other masters are right. |
| No master can contain itself. | No chain of copies among the published masters leads back to its start. That's also checked whenever a site is read. | Nothing is refused without a loop or a missing master. |
| Detaching and adopting leave the page as it was. | The page or draft shows the same blocks, words, colors and links, and keeps its hidden blocks, even for a hidden copy. No other page or master changes. Making a master changes nothing that's shown either. See the exceptions below. | They take effect, nested copies stay linked, and the right lookalikes are found. |
| Hiding loses nothing. | Just the hidden blocks and what they hold are left out of what's shown. Hide and Show change only visibility. Show straight after Hide restores one block's overrides, or the settings of whole blocks that were hidden together. | Hide and Show act on what's selected, and so restore the whole site. Exports and previews draw only what's shown. |
| *Adopt all* never links a block that's left alone. | No listed lookalike has such a block or is inside one. A block stays left alone when it's rearranged, restyled, hidden or pasted on a page, and when a master is published. | *Adopt all* links just what's listed. The right blocks are left alone, and so are their duplicates and replacements. |
| A paste brings what was taken. | It has the content and overrides that were taken, and keeps every block that was there. A moved block keeps its id unless that's found in use. A paste is refused if it would bring an orphan, put a copy directly in its own master, or has a master that isn't recognized. | Masters are recognized just as the rules below say. Longer loops are refused, additions stay in their copies, and later edits stay apart. |
| Export lists every dead link, and no others. | The list has just the shown links that are judged dead, with their pages. A new page gets a file name of its own, and index.html only by the rule below. | Links are judged correctly, and the list agrees with the exported files and the inspector. |

In two cases, detaching, adopting and making a master are checked on every call instead of proved outright: Motif compares the result with what was there, and changes nothing if they differ. One is when the page, the draft or the detached copy's master has additions. The other is when an adopted master hides a block. Where a whole copy or several blocks were hidden, detaching first makes sure that the master's nesting and ids are undamaged, which the proof relies on.

It's proved that a backup which opens has 10^18 ids to spare. Everything else is only tested, including saving, two tabs, Undo, backups and the exported files.

## Limits

- After a click on a master's block, shift-clicking in the same copy selects nothing more.
- A Divider in a Row or a Bar has no width.
- Unwrap on a hidden block shows what it held.
- A file name keeps only ASCII letters and digits, and can't be changed. A new page can take a deleted page's name, and so its links.
- A link to `/` isn't listed as dead when there's no index.html.
- Cut blocks are lost by a reload. Publishing, or deleting their master, can make them impossible to paste, with no warning.
- A change in another tab clears Undo, even the Undo that Replace promises. Clearing the browser's site data turns an open tab into the sample.

## The rules

### Selecting and overriding

- A selection is a run of neighboring blocks, and grows until it covers whole any parents that it crosses. One that's stretched to a master's block takes in the whole copy.
- A copy can override words, text color, background, link and whether a block is hidden, but can't rearrange its master's blocks. Each overridden field counts as one override, and setting it back to the master's value removes it. With nested copies, the outermost override wins.
- Delete only hides a master's block inside a copy. On the copy's own row or one of its outermost blocks, it removes the copy, with its additions.

### Adding to a copy

- A block that lands inside one of a copy's layout blocks, such as a Card or a Row, is an addition to that copy. Anything else lands outside the copy. A layer can't be dropped on a copy's own row, unless it was inside that copy, which it then leaves.
- An addition follows the master's block that it was put after, even a hidden one, or else stays first. While that block isn't directly in the same layout block, the addition comes last. Additions in one place keep their order, and one that's put just after another follows the same block.
- An addition counts as one override with all that's inside it, and *Reset all* removes it.

### Hiding

- A hidden block takes along all that's inside it. It stays in the layers, and is left out of the canvas, previews, exports and dead links. Hiding orphans nothing, and a page on which only hidden blocks change isn't affected.
- Show takes back just what Hide did. Blocks that were already hidden stay hidden, even if their copy was detached meanwhile, and a Shown override that Hide replaced comes back.
- Hiding a whole copy counts as one override, which *Reset all* removes. It leaves the other overrides alone, and also hides blocks that the master gains. Showing just one of the copy's outermost blocks ends that, and leaves each of the others hidden by an override. So does detaching an outer copy that shows one of them.
- If a copy's outermost blocks were hidden one by one, Show on the copy shows those that its master shows, or all of them if it shows none.

### Publishing a master

- Changes to a master wait in its draft until you publish them. A draft can come to contain itself if another master is published meanwhile. It then can't be published, and says why.
- A master can only be deleted when it has no copies. A copy that's hidden or added counts for this and for loops, and follows its master like any other.
- An override is orphaned when its block goes, and an addition only when its layout block does. An orphan that a master and its draft share, on the same copy and with the same value, is listed once. If a master's addition is orphaned, so are the overrides that copies have on it. An override inside an orphaned addition is only listed separately if its own block goes too.
- A block that's deleted and built again is a new block, so its pages count as affected even if they look the same.
- You can move orphans to any block that the draft adds, even deep inside a copy. That copy stays linked, and the moved overrides win over its own. Text replaces text, a layout block replaces a layout block, and a button, picture or divider replaces only its own kind.
- The review has a row for each lost block that has orphans and a possible replacement. It offers blocks of the same kind and words, then those of the same kind, and then the rest, each in reading order. The first starts out chosen, and those that read alike are numbered in reading order. Nothing moves until you press the row's button, and a block replaces only one lost block.

### Detaching and adopting

- Detaching goes one level deep, so nested copies stay copies. Hidden blocks stay hidden, and additions stay where they are. An addition that's inside a nested copy, or between its outermost blocks, becomes that copy's.
- A copy that's detached in a draft doesn't get the blocks that its master gains later, so any overrides on those become orphans.
- A lookalike shows the same kinds of block as a master, nested in the same way. With fewer than four blocks, it also has to share at least half of its settings. The list covers pages, and the inspector also spots lookalikes in a master.
- Additions and hidden blocks aren't searched. A run isn't offered if it hides, shows or adds a block itself, or if adopting it would cut a copy inside it off from its master.
- Adopting turns each difference into an override. An override that equals the new master's value is dropped, so that field follows the master from then on. Blocks that the master hides stay hidden.

### Leaving lookalikes alone

- Blocks that you leave alone, or detach on a page, are never in the list: not whole, not in part, and not within a larger lookalike. Nor is a block that's put inside them, while it's there. The inspector still offers to adopt them.
- That lasts through any edit, and goes along with Duplicate, Duplicate page and a paste on a page. A copy that takes their place, by Make master or from the inspector, is left alone too. A master's own blocks never are.
- *Show … left alone* appears whenever some lookalikes would join the list, and counts them. It ends the rule for every block, even one that's waiting to be pasted.

### Cut, Copy and Paste

- Copy takes what Duplicate would, so a master's block brings its whole copy. Cut also removes it, and does nothing where Delete would only hide. In a text field, Ctrl+X, C and V act on the text.
- The blocks are kept as they were, in this tab alone, until the next Copy, Cut or reload. They aren't part of the site, so a review doesn't list their overrides. With nothing kept, Paste is disabled, and isn't in the Ctrl+K list.
- Pasted blocks land where a placed copy that shows the same would, and are selected. Copies among them stay linked, so they show their masters as those are now.
- A block that's cut and pasted in the same page or master has moved, and keeps the overrides and additions that copies have on it. Any other paste makes new blocks, and so does one whose block is already back.
- A paste is refused whole, and says why, if no page or master is open, if it would make a loop, if a copy's master has gone, or if it would bring an orphan. The blocks stay kept, so Undo can clear the way.
- Within one site, a kept copy's master stays itself whatever is changed in it, in any tab. Any backup counts as another site, even your own, and so do the sample and a blank site, until you undo opening it. There the master needs both the id and the name that it had when the blocks were taken.
- So a master that was renamed or built afresh in the other site is refused. And if two people start from one site, and each makes a master with the same name, Paste can take one for the other with no message.

### Pages, links and exports

- A page keeps its file name when it's renamed. A new or duplicated page takes a free index.html only if it's the only page, or is called Home or Index in any letter case.
- A link that isn't an ordinary address, such as one that begins with `javascript:`, `ftp:` or `//`, is exported as a link to nowhere, and is *dead*. One with no scheme is also dead unless it's empty or exactly a page's file name, once any `?…` or `#…` and a leading `./` or `/` are cut. Links to a deleted page aren't mended.
- Export lists each dead address once, with the pages that show it, and still lets you download them. Overrides count, and drafts and unused masters don't. The inspector warns of the same links, even on a hidden block.
- Exports leave drafts out. Pictures are emoji, so that each page is a single small file.
- In Columns, a block that wraps is as wide as those above it. In a window wider than 1200px, an exported page is laid out as it is at 1200, and only the backgrounds of its outermost sections and bars grow.
- Each file in a ZIP has the local time of the download, rounded down to two seconds. A ZIP only holds the years 1980 to 2107, so a clock that's beyond them gives the nearest.
- Opening Export or the review clears any messages.

### Saving and Undo

- Undo has 200 steps, and goes to where each change was made. A reload clears it.
- The site is kept in the browser's local storage, so a browser that's killed can lose its last minute. While changes can't be saved, every screen says so and offers a backup, and the browser asks before the tab closes.
- A tab that has missed another's change takes it in, and asks you to try again. Two saves within a few milliseconds can still lose one.
- If that tab has unsaved work, a change, Undo or Redo there isn't made. It asks whether to *Keep this tab's site* or *Take the other tab's*, and offers a backup of each. Closing the question changes neither site, and the next try asks again. *Keep* also asks again if the other tab has saved since, unless you've backed that up. *Take* takes the newest and clears Undo, and is disabled if that can't be read.
- If the saved site can't be read, every screen says so and shows the sample. The first change sets the old text aside, under `site.unread` in the browser's storage.
- Sites and backups that older versions saved still open. A backup is refused as damaged if it has repeated ids, bad nesting, missing masters, a loop, orphans or unsafe file names. So is one that has given out more than 10^15 ids, even if it got there by ordinary edits.

## The code

    stet test           # most page tests need Chromium
    stet test --scripts # also lays out exports, with `chromium` from the PATH
    stet prove
    stet release        # writes the page to site/dist

The rules are at the top of site/src/, and have no vars or views, apart from app.stet. state/ has the vars and what changes them, views/ draws them, and sample/ builds the plant shop. site/styles/blocks.css styles both the canvas and the exports.

A page or a master is an *outline*, which is a list of blocks with depths. Rendering one gives *pieces*, with each copy replaced by what it shows. Start with blocks.stet, and then read library, copies and publishing.

| Subject | Files |
|-|-|
| Editing | outlines.stet rearranges blocks, and spots.stet restyles the one that's picked. |
| Additions | An addition is stored under its copy, with a *seat*. weaving.stet puts it in its place, and unfolding.stet works out where edits land. |
| Hiding | hiding.stet has Hide and Show, and visibility.stet says what a visitor sees. A whole copy or several blocks are hidden by a *veil* over their own settings, which only `Block.piece` applies. |
| The review | impact.stet builds it, orphans.stet finds the orphans, and rescues.stet moves them. survival.stet has only proofs. |
| Lookalikes | matching.stet matches shapes, left_alone.stet keeps the marks, and lookalikes.stet makes the list. |
| Paste | pasting.stet has its rules, including the random *stamp* by which it knows a master. state/keeping.stet holds the clip. |
| Saving | backups.stet reads and checks a site, and old_saves.stet converts an older one. |

Tests share helpers.tests for outlines, and views/steps.tests for the page.
- sessions.tests makes 600 runs of random edits, and checks each edit and review against what then shows. Another 200 runs remove no block, and may lose no override. sessions/model.tests, sessions/reviews.tests and the spec functions repeat the rules on purpose, so keep them apart from the code that they check.
- state/two_tabs.tests has two tabs take turns at random while storage fills and empties.
- views/exported_page.tests reads a download back and compares it with the editor, and test/wide_windows.stet lays out exports in windows from 1200 to 3840 wide.
- views/tours.tests begins with the example above.

Motif uses Stet's look, icons, panes, tree_view, data_table, code_view, undo, uploads, dialog, menus, tabs, toasts, tooltips, shortcuts and combobox. zipping.stet is written by hand, because this copy of Stet has no zip library. These parts were left out:
- diff_view compares text, and a review has to show color and layout.
- sortable is for flat lists, and the layers are a tree.
- zoomable pans a picture and zooms on a double click. The canvas reflows and scrolls, and a double click there edits words.
