# Motif

A small site builder that runs in the browser, with no server. Shared sections can nest and be customized copy by copy, and a change to a master is previewed on every page before it spreads. It opens with a twenty-page sample site for a plant shop.

It's written in Stet, whose pages are experimental, and it has only been tried in Chromium.

    stet run --watch    # serves it at http://127.0.0.1:8080 (needs Node 22.15 or later)
    stet test           # most page tests need Chromium
    stet test --scripts # also lays out exports, with `chromium` from the PATH
    stet prove
    stet release        # writes the page to site/dist

## Using it

- **Edit a page.** Click a block to change its words, colors or link. Add blocks and place copies from above the canvas, and drag them around in the layers.
- **Make a master** of any selection. Shift-click to select more. Try one of the cards on *Plant care*.
- **Override** anything in a copy by changing it. The inspector lists a copy's overrides, resets them, and detaches the copy.
- **Hide** any block, and show it again from the layers. **Add** blocks inside a copy, which stays linked. On *Shop*, try deleting a card's button and adding a caption.
- **Cut, copy and paste** blocks between pages and masters, with Ctrl+X, C and V (⌘ on a Mac) or the buttons above the canvas. Try taking *Shop*'s "Big characters" to *Jobs*.
- **Edit a master.** Changes go to a draft, and the pages below the canvas show it as you type. *Review and publish* sets each affected page beside its new version, with any links that differ, and lists the overrides that would lose their block. If you've replaced that block, by hand or with a copy, you can move them to the new one. Try deleting the price from *Plant card*.
- **Adopt lookalikes,** which are hand-built blocks that could be copies. Their differences become overrides.
- **Export** the pages as plain HTML files, singly or in a ZIP. Any dead links are listed first.

Ctrl+K (⌘K) finds pages, masters and commands, and shows their keys. Work is saved in this browser, and *Save backup* gives a file to keep or to hand to a teammate.

## The rules, and what's proved

An override finds its block by the block's *id*. An *addition* is a block that's added inside a copy. An *orphan* is an override whose block has gone, or an addition whose layout block has.

The proofs are about the functions in the rules' files, and cover calls that return. These gaps are shared by all the rules below, and are only tested:
- What's drawn on screen, and which function a button calls and with what.
- That new ids are unused, so that no two blocks of a page or master share one.
- The order and nesting of the blocks once some are added, moved, wrapped, unwrapped or pasted.

**An override survives any master edit that keeps its block, and orphans are listed before they're discarded.**
- Proved:
  - Adding, moving, wrapping and restyling keep every block and its id. Deleting and unwrapping keep all the others. Detaching, adopting and making a master keep the id of all that's shown.
  - A published master has every block that its draft had, under the same id. A master that holds it, at any depth, loses only the blocks that the draft lacks, and what it had added inside them.
  - Publishing discards the orphans on pages, in masters and in drafts. An orphaned addition takes all that it holds along, overrides included. Beyond that and the draft's own changes, every override, block, title, file name and master's name stays as it was, and no master comes or goes.
  - The review lists each orphan in the site once, and nothing else. A draft that can be previewed is published if every orphan was listed, and not otherwise. Blocks that are cut and not yet pasted aren't in the site, so their overrides aren't listed.
  - A copy shows each override on the block with that id, wherever the block has moved. While the whole copy is hidden, so are its outermost blocks.
  - Setting or resetting an override changes that one field, and no other field, override or block.
  - Orphans are offered a move only from a block that the draft lacks, and only to one that it adds, of a kind that may replace it.
  - Moving them gives the replacement the lost block's id, inside a copy too. Each block of the draft keeps its place, content, master and overrides, and no page, other draft or published master changes.
- Only tested: that a waiting draft keeps the id of a block that a master inside it gains meanwhile; that the block which was clicked is the one that's changed; that every replacement is offered, in order and told apart, and how many overrides each row moves; that a move leaves the ids of a copy's other blocks alone, and so orphans nothing more; and that the list given to publishing is the one the person saw and ticked.

**An addition survives, exactly once, any master edit that keeps its layout block. Otherwise it's listed before it's discarded.**
- Proved:
  - Publishing keeps each addition and all that it holds, and remembers which block it follows. The exception is an orphaned addition, which is listed first, and then goes with all that's inside it.
  - Each block of a page or a master is rendered exactly once, with its content, unless it's an orphaned addition or inside one.
  - *Reset all* removes the copy's overrides and additions, and nothing else.
- Only tested: where an addition lands, steps or is dropped, the order in which it's shown, how it's counted and named, and that no saved draft has an orphaned one.

**Nothing hidden reaches an exported file. Hiding a block or a copy, and then showing it, leaves the site just as it was.**
- Proved:
  - What's shown leaves out just the hidden blocks and all that they hold.
  - Hide and Show change nothing but visibility: no id, place, other field or other override.
  - Overriding one block as hidden, and then as shown, gives back the overrides that it had.
  - A *veil* hides a whole block or copy, and adding one changes nothing beneath it. Showing the same blocks straight afterward only takes their veils off.
- Only tested: that the export, the canvas and the previews draw only what's shown; that Hide gives a veil to a copy or to each of several blocks, and an override to one block of a copy; and so the whole round trip.

**A change to a master is previewed everywhere before it spreads.**
- Proved: saving a draft changes no page, other draft or published master. The review lists just the pages on which publishing changes what's shown. Its two versions of each are what the page shows now, and what it will show.
- Only tested: their order and count, the marks on what changed, the links that are listed, the excerpt that's shown first, and the list of masters that change too.

**No master can contain itself, even indirectly.**
- Proved: no chain of copies among the published masters, hidden and added ones included, leads back to where it began.
- Checked at run time: the same of a saved site or a backup, each time it's read.
- Only tested: that a copy or a draft is refused only when it would make a loop, or its master has gone.

**Detaching a copy or adopting a lookalike leaves the page's content exactly as it was.**
- Proved: the page or the master's draft shows the same blocks in the same order and nesting, with the same words, colors, links and ids. Hidden blocks are kept too, and adopting adds none that's shown. No other page or draft changes, and no title, file name or published master. That covers *Adopt* and *Adopt all* in the list. Making a master also changes nothing that's shown, provided that its new id wasn't in use.
- Checked on every call: in three cases the proof holds only because the code compares its result with what was there, and changes nothing if they differ. They are when the page, the draft or the detached copy's master has additions, when the detached copy or a block of its master has a veil, and when an adopted master hides a block.
- Only tested: that they take effect when they should, that nested copies stay linked, and which lookalikes are found.

**Adopt all never links a block that's left alone.**
- Proved: no lookalike in the list has a block that's left alone, or is inside one. A block stays left alone when it's moved, wrapped, unwrapped, restyled or hidden, when a master is published, and when it's pasted on a page, until *Show … left alone* ends that on every page.
- Only tested: that *Adopt all* links just what's in the list; that leaving alone and detaching mark the right blocks; that the mark goes along with Duplicate, Duplicate page, Make master and adopting; the number on the button; and reading what an earlier version left alone.

**A paste brings what was taken, and editing it never changes the blocks that it came from, or another paste.**
- Proved:
  - Pasted blocks have the content and overrides of those that were taken, and every block that was already there is kept.
  - A paste is refused unless each copy's master is there with the same id, and the same name or *stamp*. Publishing keeps every master's stamp. A paste is also refused if that master is the one that's open, or if it would bring an orphan.
  - A block that's cut and pasted in the same page or master keeps its id, unless that id is found to be in use there again. Finding that out is only tested.
- Only tested: that edits to pasted blocks stay apart, which rests on their ids being unused; that additions stay in their copies; refusing a longer loop; where the blocks land and what's then selected; that Copy changes nothing; and that one Undo takes back a Cut or a Paste.
- Also only tested: that a master gets a new random stamp when it's made or its site is opened, and at no other time.

**Export lists every dead link in the exported pages, and no others.**
- Proved: the list has every shown link that's judged dead, with the pages that show it, and nothing else. A new page gets a file name of its own, and takes index.html only as "The other rules" says.
- Only tested: judging whether a link is dead, that the list agrees with the links in the exported files, and the inspector's warning.

**A tab with unsaved work never replaces another tab's saved work unless you chose that.**
- Only tested, with every kind of change, and with two tabs that take turns at random while storage fills and empties.

A backup is also checked as it's opened, for repeated ids, bad nesting, missing masters, orphans and unsafe file names. One whose `last_id`, its count of ids, is above 10^15 is refused as damaged, even if it got there by editing a site that was at the limit. It's proved that one that opens has 10^18 ids to spare. Everything else is only tested, including saving, Undo, backups and the export.
- sessions.tests has 600 runs of random edits, with every edit to blocks, overrides and additions, and with drafts that pile up and are published in any order. It checks each edit and each review against what then shows, compares that with a plain model, and traces each orphan to a block that the draft lacks. Another 200 runs remove no block, and may lose no override.
- views/exported_page.tests reads a downloaded page back, and compares it with the editor for every kind of block, with and without colors and links. It doesn't compare their layout.
- test/wide_windows.stet has Chromium lay out an export of every kind of block, inside every pair of layout blocks, in windows from 1200 to 3840 wide.
- The other page tests read back what's shown.

## The other rules

- A selection is a run of neighboring blocks. One that crosses parents grows until it covers them whole. One that takes in a master's block grows to the whole copy.
- A copy can override words, text color, background, link and whether a block is hidden. The master's blocks can't be rearranged in it. With nested copies, the outermost override wins. Setting a value back to the master's removes the override, but Show puts back a Shown override that Hide replaced.
- Each overridden field counts as one override. One that a master and its draft both have, on the same copy and with the same value, is listed once.
- A hidden block takes all that's inside it along. It's left out of the canvas, previews, exports and dead links, and stays in the layers. Hiding orphans nothing, and a page on which only hidden blocks change isn't affected.
- Hiding a whole copy counts as one override, which *Reset all* removes. It leaves the copy's other overrides alone, and also hides blocks that its master gains. Showing just one of its outermost blocks ends that, and leaves each of the others hidden by an override. So does detaching a copy that shows part of one which its master hides.
- Hiding several blocks and showing them again leaves hidden any that already were. That also goes for the blocks of a hidden copy that's detached.
- Show on a copy whose outermost blocks were hidden one by one shows those that its master does, or all of them if it shows none. A copy that an earlier version of Motif hid is one of these.
- Delete hides a master's block inside a copy. On the copy's own row or an outermost block of it, Delete removes the copy, with its additions.
- What lands inside one of a copy's layout blocks is that copy's *addition*, and anything else lands outside the copy. A layer that's dropped on a copy's own row is refused, unless it was inside that copy, which it then leaves.
- An addition follows the master's block that it was put after, even a hidden one, or stays first. While that block isn't directly in the addition's layout block, it comes last of all. Additions in the same place keep their order, and one that's put just after another follows the same block as that one.
- An addition counts as one override, with all that's inside it, and *Reset all* removes it. It's orphaned only when its layout block goes. If it's in a master, the overrides that copies have on it are then orphans too. An override inside it is only listed separately if its own block goes as well.
- A copy that's hidden or added follows its master, counts toward loops, and stops its master from being deleted.
- Copy takes what Duplicate would, so a master's block brings its whole copy. Cut also removes it, and does nothing where Delete would only hide. What's taken is kept as it was then, in this tab alone, until the next Copy, Cut or reload. In a text field, the keys act on the text.
- Pasted blocks land where a placed copy that shows the same would, and are selected. Copies among them stay linked, so they show their masters as those are now. With nothing kept, Paste is disabled, and isn't in the Ctrl+K list.
- A block that's cut and pasted in the same page or master has moved. It keeps the overrides and additions that copies have on it. Any other paste makes new blocks, and so does one whose block is already back.
- A paste is refused whole, and says why, if no page or master is open, if it would make a loop, if a copy's master has gone, or if an override or an addition has lost its block since it was taken. The blocks stay kept, so Undo can clear the way. A review doesn't list the overrides on kept blocks.
- Within one site, a kept copy's master stays itself whatever is changed in it, in any tab. Kept blocks outlast opening another site, where the master with its id must also have the name that it had when they were taken. Any backup counts as another site, even your own, and so do the sample and a blank site. Undo brings back the site that it was.
- That rule has a limit. Two people who start from one site and each make a master can give them the same id. If they also choose the same name, Paste takes one for the other, with no message. And a master that's been renamed in the other site, or built there under another id, is refused.
- In Columns, a block that wraps is as wide as those above it.
- In a window wider than 1200px, an exported page is laid out as it is at 1200, and only the backgrounds of its outermost sections and bars grow.
- Detaching keeps hidden blocks hidden, and additions where they are. One that's inside a nested copy, or between its outermost blocks, becomes that copy's addition.
- Detaching goes one level deep, so copies that were nested stay copies. A copy that's detached in a draft doesn't get the blocks that its master gains later, so any overrides on those are listed as orphans.
- A block that's deleted and built again is a new block, so its pages count as affected even if they look the same.
- Orphans can move to any block that the draft adds, also inside a copy at any depth. That copy stays linked to its master, and the moved overrides win over its own. Text replaces text, a layout block a layout block, and a button, picture or divider only its own kind.
- The review has one row for each lost block that has orphans and a possible replacement. Its choices are those of the same kind and words, then those of the same kind, then the rest, each in reading order, and the first starts out chosen. Blocks that read alike are numbered in reading order. Nothing moves until the row's button is pressed, and a block replaces only one lost block.
- A lookalike has the same kinds of block as a master, nested in the same way. With fewer than four blocks, it also has to share at least half of its settings. It isn't offered if adopting it would cut a copy inside it off from its master. The list covers pages, and the inspector also spots them in a master.
- Lookalikes are matched on what's shown, and blocks that the master hides stay hidden on adopting. A run that hides, shows or adds a block itself isn't offered. Additions and hidden blocks aren't searched.
- Blocks that are left alone, or detached on a page, are never in the list: not whole, not in part, and not within a larger lookalike. Nor is a block that's put inside them, while it's there. The inspector still offers to adopt them.
- That lasts through any edit, and goes along with a duplicate or a paste on a page, and with Duplicate page. A copy that takes their place, by Make master or from the inspector, is left alone too. A master's own blocks never are.
- *Show … left alone* counts the lookalikes that would join the list, and is there whenever there are any. It ends the rule for every block, even one that's kept for Paste.
- Adopting drops an override that equals the new master's value, so that field follows the master from then on.
- A draft can come to hold a loop, if another master is published meanwhile. It then can't be published, and says why.
- A master can only be deleted when it has no copies. Exports leave drafts out.
- A page keeps its file name when it's renamed. Links to a page that's deleted aren't mended.
- A new or duplicated page takes a free index.html only if it's called Home or Index, in any letter case, or is the only page.
- A link that isn't an ordinary address, such as one that begins with `javascript:`, `ftp:` or `//`, is exported as a link to nowhere, and is dead. One with no scheme is also dead unless it's empty or exactly a page's file name, once any `?…` or `#…` and a leading `./` or `/` are cut.
- Export lists each dead address once, with the pages that show it. Overrides count, and drafts and unused masters don't. The pages can still be downloaded. The inspector warns of the same links, even on a hidden block.
- Each file in a ZIP has the local date and time of the download, rounded down to two seconds. A ZIP holds only the years 1980 to 2107, so a clock that's beyond them gives the nearest.
- Opening the review or Export clears any toasts.
- Pictures are emoji, so that each exported page is a single small file.
- Undo has 200 steps, and goes to where each change was made. It's cleared by a reload, or by a change in another tab.
- The site is kept in the browser's local storage, so a browser that's killed can lose its last minute.
- A tab that has missed another's change takes it in and asks you to try again, in place of saving over it. Two saves within a few milliseconds can still lose one.
- While changes can't be saved, every screen says so and offers a backup, and the browser asks before the tab closes.
- A tab with unsaved work saves nothing over a site that it hasn't seen. A change, Undo or Redo there isn't made, and the tab asks whether to *Keep this tab's site* or *Take the other tab's*, with a backup of each. Closing the question changes neither site, and the next change, Undo or Redo asks again. *Keep* also asks again if the other tab has saved since the question appeared, unless you've backed that up. *Take* takes the newest, and clears Undo. It's disabled if that can't be read.
- If the saved site can't be read, every screen says so and shows the sample. The first change sets the old text aside, under `site.unread` in the browser's storage.

## The code

The files at the top of site/src/ are the rules, with no vars or views, apart from app.stet. Start with blocks.stet, and then library, copies and publishing. An addition is an ordinary block that's stored under its copy: weaving.stet puts it in its place, and unfolding.stet works out where edits land. veiling.stet has Hide and Show, and pasting.stet what Cut and Copy keep. survival.stet has only proofs, for the first rule. state/ has the vars and what changes them, views/ draws them, and sample/ builds the plant shop. site/styles/blocks.css styles both the canvas and the exports.

It uses Stet's look, icons, panes, tree_view, data_table, code_view, undo, uploads, dialog, menus, tabs, toasts, tooltips, shortcuts and combobox. These parts were left out:
- diff_view compares text, and a review has to show color and layout, so it draws both versions of a page.
- sortable is for flat lists. The layers are a tree, which tree_view moves.
- zoomable pans a picture by dragging and zooms on a double click. The canvas is a page that reflows and scrolls, and a double click there edits words.

zipping.stet is written by hand because this copy of Stet has no zip library.
