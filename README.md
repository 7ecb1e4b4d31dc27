# A Letter for Every Command

A menu editor that gives each command an underlined access letter in every language, and changes as
few of the key sequences that people already know as it can. It runs in the browser with no server,
and keeps your work there. It's written in Stet, whose pages are experimental, and it has been tried
only in Chromium.

    stet run --watch    # serves it at http://127.0.0.1:8080, with Node 22.15 or later
    stet release        # writes the site to site/dist

## Using it

It opens on a sample drawing app whose Tools menu is one letter short.

- **Type** under a menu to add to it, or use Design › Paste an outline to bring in a whole app. An
  `&` in the outline marks a letter of your previous release.
- **Click** an item to translate it, pin its letter, give it a usage count, or say when it's shown.
  Items that are shown in different states of one *switch*, such as Show Grid and Hide Grid, may
  share a letter.
- **Drag** an item, and before you drop it the page lists the sequences that would change in each
  language. With a keyboard, press Space on its handle and use the arrows.
- **The side panel** lists what has no letter and who holds its choices, where to split an
  overcrowded menu, and which familiar sequences have changed.
- **All languages** is a table of every command, with a CSV of `&File`-style labels to download.
  **Try it** is a pretend window in which the letters work.
- **Ship release** makes today's sequences the familiar ones. Any edit can be undone until the page
  is reloaded or another tab saves.

## How letters are chosen

Pins come first. After that, each of these outranks all those below it:

1. As few items as possible are out of reach. A menu with no letter strands all that's in it.
2. As few commands as possible lose the sequence that they had in the previous release.
3. The commands that do lose out are the least used.
4. Items keep their old letters, or else get ones that begin words, the busiest first. Thin letters,
   ones with tails and accented ones come last.

The whole tree is weighed at once, so a menu's letter counts for every command below it. With
sharing, the search can be too long to finish. It then stops at the best answer so far, which still
keeps every rule, and the page says so.

Where the brief was silent:

- An edit that a pin couldn't survive is refused, with the reason. That's a label without the pinned
  letter, or anything that would show two siblings together with the same pin.
- Digits count as letters. `é` and `e` are different letters. Chinese, Japanese and Korean characters
  can't be typed with one key, so such a label needs a Latin letter, as in `保存(S)`.
- A label that isn't translated falls back on the first language, which can't be removed.
- An item depends on one switch at most, and sharing goes by the two items' own conditions.
- A menu is overcrowded when rivals leave one of its items with no letter, in any language. A split
  folds a group or the end of the menu into a "More" submenu, and up to three are offered.
- The menu bar holds only menus, and they nest at most 12 deep.

## What's proved, and what's only tested

These are proved for every design, whatever the search proposes:

- Every assigned letter occurs in its label.
- No two siblings that can be shown together have the same letter, whatever state the app is in.
- A pinned item has its pinned letter. No edit changes or drops a pin, other than pinning or
  unpinning that item, or deleting it or its language. Undo, and loading another design, replace
  the pins along with everything else.
- An item goes without a letter only if rivals hold every letter of its label. The list of items
  with no letter is complete, and the rivals that are found for each letter are exactly its holders.
- Given the sequences, the items that are picked out as changed by a drag, and the commands picked
  out as changed since the release, are exactly those whose sequences differ.

That the items make a tree with distinct ids, and that the pins fit, is checked on every edit, and
whenever a design is read from a file or from storage. That a split reduces the number of missing
letters is checked before it's offered.

The rest is only tested:

- That the letters are the *best* ones. Points 1 to 3 above are compared with trying every
  possibility on small generated trees, and point 4 has examples.
- Which characters count as letters and as the same key, and where the underline is drawn.
- Looking up an item's letter, joining letters into sequences, and the counts.
- That fair edits are accepted, that good splits are found, and the outline and the CSV.
- All that the page draws and does. Its tests read back the figures, lists and previews, and drag
  with a mouse, a finger and the keys.

Every edit letters the whole design again. On a hard test design, with 330 commands, six languages
and a menu of 41 items, that took about 0.3 s, and finding splits took about as long again.

## The code

site/src/rules has no page in it. `lettering` holds the rules, `design` and `edits` guard the pins,
and `planner`, `sharing` and `matching` search a tree, a menu and a group of rivals. In site/src,
`workspace` has the state, and each other file is one part of the page.

The page uses Stet's look, sortable, data_table, undo, dialog, menus, tabs, toasts, tooltips,
shortcuts, uploads and icons. It leaves these:

- **extra/tree_view** reports a move only at the drop, and the preview needs it during the drag,
  which sortable's board gives.
- **extra/panes** keeps its panes side by side, but on a phone the side panel has to go below the
  menus or slide over them.
