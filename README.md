# A Letter for Every Command

A menu editor that gives each command an underlined access letter in every language, and changes as
few of the key sequences that people already know as it can. It runs in the browser with no server,
and keeps your work there. It's written in Stet, whose pages are experimental, and it has been tried
only in Chromium.

    stet run --watch    # serves it at http://127.0.0.1:8080, with Node 22.15 or later
    stet release        # writes the site to site/dist

## Using it

It opens on a sample drawing app whose Tools menu is one letter short.

- **Type** under a menu to add to it, or use Design › Paste an outline to bring in a whole app. An
  `&` in the outline marks a letter of your previous release. It only counts if the menus above it
  have one too, and the page warns of any that don't. A Uses column goes last.
- **Merge** the next release's outline, or its translations, from the same dialog, and your pins,
  switches and familiar sequences stay. Design › Download the outline makes one for translators.
- **Click** an item to translate it, pin its letter, give it a usage count, or say when it's shown.
  Items that are shown in different states of one *switch*, such as Show Grid and Hide Grid, may
  share a letter.
- **Drag** an item, and before you drop it the page lists the sequences that would change in each
  language. With a keyboard, press Space on its handle and use the arrows.
- **The side panel** lists what has no letter and who holds its choices, where to split an
  overcrowded menu, and which familiar sequences have changed.
- **Suggest splits** appears under each overcrowded menu if there are more than three of them, or
  more than one in a design of over 1,000 labels, counting every item in every language. The
  suggestions are the same ones, and stay until you make an edit or select an item.
- **Add the letters from English**, at the top of Without a letter, turns `保存` into `保存(S)`
  throughout a Japanese, Chinese or Korean column.
- **All languages** is a table of every command, with a CSV of `&File`-style labels to download.
  The one for your app has them exactly. The one for a spreadsheet puts an apostrophe before
  anything that would run as a formula.
- **Try it** is a pretend window in which the letters work.
- **Ship release** makes today's sequences the familiar ones. The last 200 edits can be undone,
  until the page is reloaded or another tab saves.
- **Replacing a design** that has your work in it takes your yes. Start from nothing, Load the
  sample, an outline and a file each ask first, and say how many commands and pins the present
  design has, over all languages. Save a copy leaves the question open, and Cancel or Escape changes
  nothing, not even an outline's text. A bad outline or file is refused before any question. Nothing
  is asked if the present design is exactly the sample, the blank one or the one coming in. Undo
  brings back what was replaced.

Each edit is saved at once, though a browser that's killed can lose the last minute's. The browser
asks before a reload takes a label, a name or a count that you're changing, or an outline that isn't
loaded. If the saved design can't be read, the page says so, opens the sample, and offers what was
saved as a download.

## Commands that are gone

Until the next release, a released command that's been deleted, removed by a merge or made into a
menu is listed whenever its old keys reach an item that they didn't reach in that release. It comes
first under Changed since release, in each language where that happens, with its old keys and all
that they now reach. Ship's question counts it. It has no say in how letters are chosen, and isn't
in the figure for familiar sequences kept.

- Keys reach a menu if they end on it, and a command even if some are left over. It makes no
  difference in which states of a switch either is shown.
- So a command that becomes a menu and keeps its keys isn't listed, and nor is one whose keys only
  reach an item that it shared them with. One that's deleted and typed in again is a new item.
- Earlier versions of the page kept no record of these, so one that went then isn't listed.

## Merging an outline

Paste an outline has two merges beside Replace the menus.

- **Update the menus** makes your menus those of the outline, with its order and dividers. It adds,
  moves and removes items. An item ends up a menu if it's on the bar, has lines under it, or matches
  an empty menu, which is one without even a divider.
- **Take its translations** adds, moves and removes no item, and skips lines that match nothing.

In both, columns match languages by exact name, with repeats paired in order, and a column that's
left over adds a language, last. The first column has to be your first language. A filled cell sets
that translation or count, and a blank cell or a missing column leaves yours alone. An `&` mark is
dropped, and pins or releases nothing. A bad line is refused as it is by Replace, and so is an
outline with no menus, unless you have none either.

A menu has no count of its own, so one on its line is ignored. A command that becomes a menu keeps
its count, unused, in case it becomes a command again.

**Lines match items** by the exact label in the first language, without its mark.

1. A label that's on just one line and on just one of your items matches wherever each is.
2. Any other line matches the item with its label in the menu that its own menu matched. The bar
   matches the bar. Repeats pair in order.

The page guesses no further. So a reworded item looks removed and added, and so does a repeated
label that changes menus. In an update's preview you can pair an added line with a removed item, and
unpair them. That item then takes the line's label, and rule 2 applies inside it. Pairs last while
the preview is open, and one lapses if another tab deletes its item or gives either half a match.

**The preview** lists what would change, or says that nothing would, and follows another tab's
saves. A list of more than ten starts out folded under its heading, which has its count. Apply is
one edit, for one Undo. Cancel or Escape changes nothing, and keeps the outline's text. While you're
choosing an item to pair, Escape closes just that list.

- A menu's order changes if the items that stay in it come in a new order. Its dividers change if
  there are more or fewer, or they fall elsewhere among those items.
- The blank translations that get filled and the sequences that change are those of items that you
  keep. A count of 0 is listed like any other.
- A merge that a kept item's pin couldn't survive can't be applied, even in part. The preview names
  every such pin, with its item, language and line, and has no sequences until they're mended.

These always hold:

- An item that a merge keeps has the same pins, condition and released sequences afterward.
- Apply does just what its preview showed.
- Merging a design's own downloaded outline, either way, changes nothing.

**The downloaded outline** has every language, item, divider and count, with untranslated cells
blank and no letters marked. A plain `&` is written `&&`. Any other character that would be misread
is written by its number, as in HTML, so `A | B` is `A &#124; B` and the label `--` is `&#45;-`.
Both merges and Replace read such numbers back.

## Adding the letters from the first language

The button is named for your first language, and works on the language that you're looking at. Each
command or menu that has no letter there, because its label offers none, gains the letter that it
has just then in the first language. The advice under the item shows the label that it would get.

- The letter is written as on its key, in round brackets, at the end of the label or just before a
  closing `…` or `...`, as in `開く(O)…`. A doubled `……` stays whole, and a space that would come
  before the brackets is dropped.
- The brackets go where they would without a shortcut, which then follows them, as in
  `保存(S)…\tCtrl+S`. Any space before the shortcut is dropped.
- A label that already offers a letter is left as it is. So is an item that has no letter in the
  first language, or one that its new label wouldn't offer, such as a full-width one. Any other that
  a saved pin gives it there is added as usual.
- Nothing gets pinned, and the label doesn't follow later changes in the first language.
- The button is there only when it would change a label, so never in the first language. It asks
  nothing. The page then says how many labels changed, and how many items still have no letter.

**If a rival holds the letter,** it moves to another of its own, as `Webサイト` can from W to E. If it
can't, as when it's pinned or is `終了(O)`, it keeps the letter. The item is then left as it is, and
its advice says why. So is a menu with no commands to reach, if its letter would cost a familiar
sequence. Letters are then chosen as always. So a submenu whose commands gained theirs may now win a
letter that it had lost to a rival, and an empty menu may give its own up to spare a familiar one.

These always hold:

- An item whose label gains a letter has that letter afterward.
- No other label changes, and nothing changes in another language.
- One Undo takes it all back.

## How letters are chosen

Pins come first. After that, each of these outranks all those below it:

1. As few commands as possible are out of reach. A menu with no letter strands all that's in it.
2. As few commands as possible lose the sequence that they had in the previous release.
3. The commands that do lose out are the least used.
4. As few menus as possible are out of reach.
5. Items keep their old letters, or else get ones that begin words, the busiest first. Thin letters,
   ones with tails and accented ones come last.

So a submenu of new commands only disturbs a familiar one if more commands then have keys. But one
more command within reach is worth any number of changed sequences, since the page lists them and
pins prevent them.

The whole tree is weighed at once, so a menu's letter counts for every command below it. With
sharing, the search can be too long to finish. It then stops at the best answer so far, which still
keeps every rule, and the page says so. Even then, shipping a release changes no sequence, and the
released letters are kept unless others are better by the list above.

The other rules:

- An edit that a pin couldn't survive is refused, with the reason. That's a label that loses the
  pinned letter or stops offering it, or anything that would show two siblings together with the
  same pin.
- Digits count as letters. `é` and `e` are different letters. Chinese, Japanese and Korean
  characters can't be typed with one key, so such a label needs a Latin letter, as in `保存(S)`.
- Nor can full-width letters and digits, so `ＰＤＦ` offers nothing.
- A placeholder or a shortcut offers no letter. That's a `%` with the run of English letters,
  digits, dots and `$` straight after it, a `{` up to the next `}` if there is one, and everything
  from a tab or `\t` on.
- In any language, a label with a capital or a digit alone in round brackets, plain or full-width,
  offers only that letter, underlined there. So `PDFで送信(S)` offers only S, and `PDF(Ｓ)` nothing.
  If there are several, the last counts, leaving out any in a placeholder or a shortcut.
- Those two rules misjudge some labels, and the page guesses no further. `Copyright (C)` offers only
  C, and `%(name)s` can be underlined in `name` or at its `s`, so pin a safe letter there.
- A design that was saved with a pin on a letter that's no longer offered still opens and takes
  edits. The item has that letter, and counts as having keys, until it's unpinned, and its letter
  picker says what's wrong with it. It can't be pinned again. A released sequence with such a letter
  in it, even from an outline's `&Ｐ`, is listed as changed unless a pin keeps it.
- After an apostrophe, three letters or more are a word, as in `l'image`, and fewer are an ending,
  as in `What's`.
- A label that isn't translated falls back on the first language, which can't be removed.
- An item depends on one switch at most, and sharing goes by the two items' own conditions, and not
  their menu's.
- A menu is overcrowded when rivals leave one of its items with no letter, in any language. A split
  folds a group or the end of the menu into a "More" submenu, and up to three are offered.
- A split helps if fewer items lack a letter afterward, the submenu has a letter in every language,
  and no more commands are without keys than before, over all languages. Only those are offered.
- So a split may cost one language keys if others gain as many, since rewording the submenu often
  cures that. Its suggestion names each language in which more commands would be without keys than
  now, and says how many more.
- A suggestion says how many commands would lose a released sequence that they have now, over all
  languages. If any would get theirs back, it says how many, separately.
- The menu bar holds only menus, and they nest at most 12 deep.

## What's proved, and what's only tested

These are proved for every design, whatever the search proposes. They run from the items, labels and
pins that you wrote to the letters, lists and figures that the page looks up.

**Letters**

- Every assigned letter occurs in its label. That's the character that's underlined, and underlining
  leaves the label as it was.
- No two siblings that can be shown together have the same letter, whatever state the app is in.
- A pinned item has its pinned letter.
- No item has a full-width Latin letter unless it's pinned to it.
- No underline is outside a label's bracketed letter, unless the item is pinned to another letter.
- None is in a placeholder or a shortcut, unless the item is pinned to a letter that's nowhere else.
- No edit leaves a pin on a letter that isn't offered, unless that item had such a pin already.
- An item's sequence is its menu's sequence and then its own letter, and it has none if either is
  missing. No two items that can be reached at the same time have the same sequence.
- An item goes without a letter only if rivals hold every letter that its label offers. Whether they
  could have made room is only tested.
- The page lists just the items that have no letter, and just the rivals that hold each choice.

**Edits**

- Pinning or unpinning sets just that pin. No other edit adds, changes or drops a pin, except to
  drop it with its item or its language.
- No edit loses an item except Delete and Update the menus. Delete takes only the item and what's
  inside it.
- A label only changes if you edit it, delete its item or its language, add the first language's
  letters, or merge an outline that has a filled cell on that item's line.
- Each item is lettered with its own usage count and released sequence.
- A release records just the sequences that were showing, in each language. No other edit changes
  that record or forgets which were commands', except to drop a deleted language's part.

**Adding the first language's letters**

- It changes only labels, in the language that it's used in, which is never the first. Every other
  language reads as before, with the same pins and released sequences.
- A label only changes if it offered no letter and its item had none. The item then has the letter
  that it has in the first language. That's checked on every press, by trying the new labels out and
  leaving out any whose item wouldn't get its letter.
- That the new label is the old words with the letter in brackets is only tested.

**Merges**

- An item that a merge keeps has the same pins, condition and released sequences afterward. Which
  items it keeps is only tested.
- A merge leaves the switches and the release's number alone, and can only add languages, at the
  end. Taking translations adds, moves and removes no item.
- The preview allows a merge just if it would go through, and Apply makes the design that was
  previewed. The pins that it names are just those that wouldn't fit.
- The preview lists just the new languages, and the items that are added, removed, moved, reworded
  or changed in kind. For kept items, it has just the translations, counts and sequences that
  change. Its figure for commands without keys is right.

**Lists and figures**

- A drag's preview lists just the sequences that would change if the item went last in that menu,
  each once and with its old and new keys. That it's the same wherever in the menu you drop it is
  only tested.
- Of the commands that you still have, those listed as changed since the release are just the ones
  that had a sequence then and no longer have it. The figures for commands with keys and for
  familiar sequences kept are right, and cover only those commands.
- If a released command's keys reach something new instead, it's listed, even once it's gone. One
  that's gone is only listed then, and just once. Which items keys reach, the label that it's listed
  by, and that a command you still have is never called gone, are only tested.
- The menus listed as overcrowded are just those that are, with their languages.
- A split that's offered previews what it will do, with the right counts. Its cost is just the
  familiar sequences that it takes away. It's right too about those that it wins back, and about how
  many more commands each language would have without keys. That it helps is checked each time, by
  trying it out first. Only a menu's groups and ends are considered, and that a helpful one of those
  gets found is only tested.

The compiler also checks that the page only saves a design through an edit, Undo, Redo or loading
another. Those last three replace the pins along with everything else, as does a save in another
tab. Another design is only loaded from the dialog that asks, or after the page has found that no
work would be lost. What counts as work, and which of the dialog's buttons loads it, is only tested.

The proofs stop there. They don't say that the page answers in good time or never panics, or what it
draws. They take for granted which characters are letters, capitals or digits, which count as the
same key, and which are full-width.

That the items make a tree with distinct ids, and that the pins fit, is checked on every edit, and
whenever a design is read from a file or from storage.

The rest is only tested:

- That the letters are the *best* ones. Points 1 to 4 above are compared with trying every
  possibility on generated trees of up to six items, some with empty menus. On those, no other
  letters give as many commands keys and keep more familiar sequences, and a release changes no
  sequence. For point 5, generated menus never pass over a free word beginning, and the rest has
  examples.
- Menus of 30 to 50 items with sharing, where the search is cut short. On generated ones, a release
  changes no sequence, and nor does a new order or work in another menu. The preview of a drag
  relies on the order not mattering. A newcomer only disturbs others if more commands then have
  keys. On 96 menus of 32 and 36 items, it does no more harm than a far longer search finds it must.
  That isn't always so: of 400 with 32 to 44 items, 10 had an item unlettered that needn't be, and
  one had more commands disturbed.
- That the runs considered for a split are the menu's groups and ends, and that the estimate misses
  none that helps. That's compared with folding each in turn, on generated menus of up to eight
  items.
- Which characters count as letters, as full-width and as the same key, where words begin, and which
  of a letter's places in a label gets the underline.
- That a design which was saved with a pin on a full-width letter opens, for each of those letters.
  Pins outside the brackets and in a placeholder have examples.
- The order of the lists, the figure for word beginnings, and where an old sequence now leads. After
  generated edits, the changes since a release are compared with typing the old keys into the
  released design and the present one.
- Which item a line matches, which language a column does, and that a merge then does all that its
  outline says. Those are compared with a slow model, on generated designs, outlines and pairs, with
  examples for repeated and new languages.
- A preview's skipped lines, line numbers and rearranged menus. On those generated merges, it lists
  something just if something changes.
- That any label survives the downloaded outline, and that merging a design's own outline changes
  nothing, on generated labels and designs.
- That the button changes every label that it can, that no rival is left without a letter, and that
  a second press would change nothing. That's compared with trying every lettering, on generated
  menus of up to six commands with pins, sharing and a release. Submenus and menus of 30 and 40 have
  examples, as does where the brackets go.
- That fair edits are accepted, what they do to the rest of the design, and the outline and the CSV.
- All that the page draws and does. Its tests read back the figures, lists and previews, and drag
  with a mouse, a finger and the keys.

Every edit letters the whole design again. On a hard test design, with 330 commands, six languages
and a menu of 41 items, that took about 0.2 s in Chromium, and finding splits took about 0.1 s more.
When no split helps, every one is estimated. In six languages that took about 1 s for a menu of 100
items, and 5 s for one of 200. With 330 commands in six languages, a merge's preview took about
0.3 s and each pairing 0.1 s. With 3,100 they took about 2 s and 1 s. Adding the letters to a
seventh language took about as long as the Undo of it: 0.8 s with 330 commands, and 5 s with 3,100.

With 1,440 commands in six languages, in 144 submenus, these were the times in Chromium.
`slow/overcrowding.mjs` measures them, and they doubled when the machine was busy.

| Overcrowded menus | Loading | Adding a command | Closing the inspector | Reloading |
|-|-|-|-|-|
| None | 0.6 s | 0.13 s | 0.03 s | 0.6 s |
| All 144 | 0.7 s | 0.16 s | 0.1 s | 0.7 s |

Closing the inspector is the one step that more than doubles, since it draws both lists of 144.
Asking for one menu's splits there takes about 0.2 s. If just one is overcrowded, its splits come
unasked, and add that much to each step.

One long menu with sharing is slower, mostly in the search for its letters. With 50 commands in six
languages, three in five of them on a switch, adding a command took 1 to 4 s, and up to 5 s after a
release, on made-up labels and on GTK's. Another such menu has taken about 7 s. The page doesn't
answer meanwhile.

## The code

site/src/rules has no page in it. `letters` and `zones` say what a label offers, `lettering` holds
the rules, `design` and `edits` guard the pins, and `planner`, `sharing` and `matching` search a
tree, a menu and a group of rivals. The page looks letters up in a `keymap`, and `promises` proves
the rules of those in a designer's terms. For a merge, `counterparts` matches lines with items,
`merge` makes the new draft, and `comparison` and `forecast` work out its preview. `borrowing` adds
the first language's letters, and `departures` follows the commands that are gone. In site/src,
`workspace` has the state, and each other file is one part of the page.

The page uses Stet's look, sortable, data_table, undo, dialog, menus, tabs, toasts, tooltips,
shortcuts, combobox, uploads and icons. It leaves these:

- **extra/diff_view** compares lines of text, but a merge's preview goes by item, with its pins,
  sequences and pairs.
- **extra/tree_view** reports a move only at the drop, and the preview needs it during the drag,
  which sortable's board gives.
- **extra/panes** keeps its panes side by side, but on a phone the side panel has to go below the
  menus or slide over them.
