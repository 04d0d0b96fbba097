# Motif

A small site builder that runs in the browser, with no server. Shared sections can nest and be customized copy by copy, and a change to a master is previewed on every page before it spreads. It opens with a twenty-page sample site for a plant shop.

It's written in Stet, whose pages are experimental, and it has only been tried in Chromium.

    stet run --watch    # serves it at http://127.0.0.1:8080 (needs Node 22.15 or later)
    stet test           # most page tests need Chromium
    stet prove
    stet release        # writes the page to site/dist

## Using it

- **Edit a page.** Click a block to change its words, colors or link. Add blocks and place copies from above the canvas, and drag them around in the layers.
- **Make a master** of any selection. Shift-click to select more. Try one of the cards on *Plant care*.
- **Override** anything in a copy by changing it. The inspector lists a copy's overrides, resets them, and detaches the copy.
- **Edit a master.** Changes go to a draft, and the pages below the canvas show it as you type. *Review and publish* sets each affected page beside its new version, and lists the overrides that would lose their block. If you've replaced that block, you can move them to the new one. Try deleting the price from *Plant card*.
- **Adopt lookalikes,** which are hand-built blocks that could be copies. Their differences become overrides.
- **Export** the pages as plain HTML files, singly or in a ZIP.

Ctrl+K (⌘K) finds pages, masters and commands, and shows their keys. Work is saved in this browser, and *Save backup* gives a file to keep or to hand to a teammate.

## The rules, and what's proved

The proofs cover calls that return, and say nothing about what's drawn on screen.

**An override survives any master edit that keeps its block, and orphans are listed before they're discarded.**
- Proved: publishing leaves each override just as it was if the master still has its block, on pages, in other masters and in drafts. It discards another only if that's in the list it was given. A copy shows each override on the block with that id, wherever the block has moved. Saving a draft changes no page or published master.
- Only tested: that moving, wrapping or restyling a block, or making a master of it, keeps its id; that the list is the one the person saw and ticked; and that publishing goes through when the list is complete.

**No master can contain itself, even indirectly.**
- Proved: no chain of copies among the published masters leads back to where it began. A saved site or a backup is checked for this each time it's read.
- Only tested: that a copy is refused only when it would make a loop.

**Detaching a copy or adopting a lookalike leaves the page's content exactly as it was.**
- Proved: the page has the same blocks in the same order and nesting, with the same words, colors, links and ids.
- Only tested: that they take effect at all, the same rule inside a master's draft and for making a master, and which lookalikes are found.

Everything else is only tested, including the counts, the previews, Undo, backups and the export. sessions.tests checks the rules over 600 runs of random edits, and the page tests read back what's shown.

## Where the brief was silent

- A selection is a run of neighboring blocks. One that crosses parents grows until it covers them whole.
- A copy can override words, text color, background and link. Its structure is the master's. With nested copies, the outermost override wins. Setting a value back to the master's removes the override.
- Detaching goes one level deep, so copies that were nested stay copies.
- A lookalike has the same kinds of block as a master, nested in the same way. With fewer than four blocks, it also has to share at least half of its settings. It isn't offered if adopting it would cut a copy inside it off from its master. The list covers pages, and the inspector also spots them in a master.
- A draft can come to hold a loop, if another master is published meanwhile. It then can't be published, and says why.
- A master can only be deleted when it has no copies. Exports leave drafts out.
- A page keeps its file name when it's renamed. Links to a page that's deleted aren't mended.
- Pictures are emoji, so that each exported page is a single small file.
- Undo has 200 steps, and goes to where each change was made. It's cleared by a reload, or by a change in another tab.

## The code

The files at the top of site/src/ are the rules, with no vars or views, apart from app.stet. Start with blocks.stet, and then library, copies and publishing. state/ has the vars and what changes them, views/ draws them, and sample/ builds the plant shop. site/styles/blocks.css styles both the canvas and the exports.

It uses Stet's look, icons, panes, tree_view, data_table, code_view, undo, uploads, dialog, menus, tabs, toasts, tooltips, shortcuts and combobox. These parts were left out:
- diff_view compares text, and a review has to show color and layout, so it draws both versions of a page.
- sortable is for flat lists. The layers are a tree, which tree_view moves.
- zoomable pans a picture by dragging and zooms on a double click. The canvas is a page that reflows and scrolls, and a double click there edits words.

zipping.stet is written by hand because this copy of Stet has no zip library.
