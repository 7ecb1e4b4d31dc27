# A Letter for Every Command

In a desktop app you can reach a command by typing one underlined letter in each menu, such as F and
then S for File › Save. This page chooses those letters for all of your menus, in every language.
When you add a command, it makes room while changing as few of people's habits as it can.

The page has a few words of its own.

- A **sequence** is the letters that lead to a command. It's a **familiar sequence** if the command
  had it in your previous release, so people may have learned it.
- A **pin** fixes an item's letter in one language, and the page never changes it. An item is a
  command or a menu.
- An item's **rivals** are the others in its menu that can be shown at the same time. Rivals never
  have the same letter.
- A **switch** is something about your app that's in one state at a time, such as whether a grid is
  showing. Show Grid and Hide Grid appear in different states of that switch, so they aren't rivals,
  and may share a letter.

## Starting it

The page runs in the browser with no server, and keeps your work there. It's written in Stet, whose
pages are experimental, and it has been tried only in Chromium.

    stet run --watch    # serves it at http://127.0.0.1:8080, with Node 22.15 or later
    stet release        # writes the site to site/dist

It opens on a sample drawing app whose Tools menu is one letter short.

## From an outline to your app's labels

1. Choose Design › Paste an outline, paste this, and press **Replace the menus**. The first line
   names the languages, and each `&` marks a letter of your previous release. Share is new.

   ```
   English  | Deutsch
   &File    | &Datei
     &Save  | &Speichern
     &Print | &Drucken
     Share  | Senden
   ```

2. Look at the menu. F S is familiar, so Save keeps its S, and its rival Share gets H. The side
   panel says that 2 of 2 familiar sequences are kept.
3. If you'd rather Share had A, click Share, and then click A in the side panel to pin it.
4. Open **All languages**, the table of every command, and choose Download the labels › For your
   app. You get this CSV, in which an `&` comes before each letter to underline.

   ```
   Item,English,English keys,Deutsch,Deutsch keys
   File,&File,F,&Datei,D
   File › Save,&Save,FS,&Speichern,DS
   File › Print,&Print,FP,&Drucken,DD
   File › Share,Sh&are,FA,S&enden,DE
   ```

5. When your app goes out, press **Ship release 2**. That makes today's sequences the familiar ones.

You can also do these along the way.

- **Type** under a menu to add to it. **Click** an item to translate it, give it a usage count, or
  say in which states of a switch it's shown.
- **Drag** an item, and before you drop it the page lists the sequences that would change in each
  language. With a keyboard, press Space on its handle and use the arrows.
- **Read the side panel.** It lists what has no letter and which rivals hold its choices, and which
  familiar sequences have changed. If a menu has run out of letters, it suggests a *split*, which
  folds some of the items into a submenu.
- **Merge** the next release's outline, or its translations, from the dialog of step 1. Design ›
  Download the outline makes one for translators.
- **Add the letters from English** to a Japanese, Chinese or Korean column, which turns `保存` into
  `保存(S)` throughout. The button is at the top of Without a letter.
- **Try it** in a pretend window in which the letters work.

## What's proved

These are proved for every design, whatever the search for letters proposes. They run from the
items, labels and pins that you wrote to the letters, lists and figures that the page looks up. A
label *offers* the letters that the page may choose for it, which [the finer
rules](#which-letters-a-label-offers) set out.

**Letters**

- Every assigned letter occurs in its label. That's the character that's underlined, and underlining
  leaves the label as it was.
- No two rivals have the same letter, whatever state the app is in.
- A pinned item has its pinned letter.
- Only a pin gives an item a full-width Latin letter, or an underline outside its label's bracketed
  letter. An underline is only in a placeholder or a shortcut if its pinned letter is nowhere else.
- An item's sequence is its menu's sequence and then its own letter, and it has none if either is
  missing. No two items that can be reached at the same time have the same sequence.
- An item goes without a letter only if rivals hold every letter that its label offers. The page
  lists just those items, and just the rivals that hold each choice.

**Edits**

- Pinning or unpinning sets just that pin. No other edit adds, changes or drops a pin, except to
  drop it with its item or its language.
- No edit leaves a pin on a letter that isn't offered, unless that item had such a pin already.
- No edit loses an item except Delete and Update the menus. Delete takes only the item and what's
  inside it.
- A label only changes if you edit it, delete its item or its language, add the first language's
  letters, or merge an outline that has a filled cell on that item's line.
- Each item is lettered with its own usage count and released sequence.
- A release records just the sequences that were showing, in each language. No other edit changes
  that record or forgets which were commands', except to drop a deleted language's part.
- Adding the first language's letters changes only labels that offered no letter and whose items had
  none, in one other language. Every other language reads as before, with the same pins and released
  sequences.

**Merges**

- An item that a merge keeps has the same pins and released sequences afterward, and is shown in the
  same states.
- A merge leaves the switches and the release's number alone, and can only add languages, at the
  end. Taking translations adds, moves and removes no item.
- The preview allows a merge just if it would go through, and Apply makes the design that was
  previewed. The pins that it names are just those that wouldn't survive.
- The preview lists just the new languages, and the items that are added, removed, moved, reworded
  or changed in kind. For kept items, it has just the translations, counts and sequences that
  change. Its figure for commands without keys is right.

**Lists and figures**

- A drag's preview lists just the sequences that would change if the item went last in that menu,
  each once and with its old and new keys.
- Of the commands that you still have, those listed as changed since the release are just the ones
  that had a sequence then and no longer have it. The figures for commands with keys and for
  familiar sequences kept are right, and cover only those commands.
- If a released command's keys reach something new instead, it's listed, even once it's gone. One
  that's gone is only listed then, and just once.
- The menus listed as overcrowded are just those that are, with their languages.
- A split that's offered previews what it will do, and its counts are right.

The page only saves a design through an edit, Undo, Redo or loading another. Those last three
replace the pins along with everything else, as does a save in another tab. Another design is only
loaded from the dialog that asks, or after the page has found that no work would be lost.

Three things hold because the page checks them each time.

- The items make a tree with distinct ids, each pin is in its label, and no rivals have the same
  pin. That's checked on every edit, and whenever a design is read from a file or from storage.
- A split that's offered helps, since it's tried out first.
- An item whose label gains the first language's letter then has that letter, since the new labels
  are tried out, and any whose item wouldn't get its letter is left out.

The proofs don't say that the page answers in good time or never panics. They take for granted which
characters are letters, capitals, digits or full-width, and which count as the same key.

## What's only tested

- **That the letters are the best ones,** and so that rivals couldn't have made room for an item
  that has none. The first four [priorities](#how-letters-are-chosen) are compared with trying every
  possibility, on generated trees of up to six items, some with empty menus. On those, no other
  letters give as many commands keys and keep more familiar sequences, and a release changes no
  sequence. For the fifth, generated menus never pass over a free word beginning, and the rest has
  examples.
- **Menus of 30 to 50 items that share letters,** where the search is cut short. On generated ones,
  a release changes no sequence, and nor does a new order or work in another menu. So a drag's
  preview is the same wherever in a menu you drop the item. A newcomer only disturbs others if more
  commands then have keys. On 96 menus of 32 and 36 items, it does no more harm than a far longer
  search finds it must.
- **Reading a label.** Tests cover the kinds of character that the proofs take for granted, where
  words begin, and which of a letter's places gets the underline. A design that was saved with a pin
  on any full-width letter opens, and pins outside the brackets and in a placeholder have examples.
- **Finding a helpful split.** The runs that are considered, and the estimate that ranks them, are
  compared with folding each group and end in turn, on generated menus of up to eight items.
- **Where old keys now lead.** After generated edits, the changes since a release are compared with
  typing the old keys into the released design and the present one. Tests also cover the label that
  a gone command is listed by, and that one you still have is never called gone.
- **What a merge does.** Which items it keeps, which language a column matches, and that it does all
  that its outline says are compared with a slow model, on generated designs, outlines and pairs. On
  those, the preview lists something just if something changes. Repeated and new languages, skipped
  lines, line numbers, rearranged menus and the reasons given for a broken pin have examples.
- **The downloaded outline.** Any generated label survives it, and merging a generated design's own
  outline, either way, changes nothing.
- **Adding the first language's letters.** The button changes every label that it can, no rival is
  left without a letter, and a second press would change nothing. That's compared with trying every
  lettering, on generated menus of up to six commands with pins, sharing and a release. Submenus and
  menus of 30 and 40 have examples, as does how the new label is written.
- **All the rest.** That includes that fair edits are accepted, what they do to the rest of the
  design, the outline and the CSV, the order of the lists, and the figure for word beginnings. It
  includes what counts as work when a design is replaced, which of that dialog's buttons loads the
  other, and all that the page draws and does. The tests read back its figures, lists and previews,
  and drag with a mouse, a finger and the keys.

## The finer rules

### Menus, languages and switches

- The menu bar holds only menus, and they nest at most 12 deep.
- A label that isn't translated falls back on the first language, which can't be removed.
- An item depends on one switch at most. Whether two items are rivals goes by their own states, and
  not by their menu's.

### Which letters a label offers

- Digits count as letters, and `é` and `e` are different letters.
- Chinese, Japanese and Korean characters can't be typed with one key, so such a label needs a Latin
  letter, as in `保存(S)`. Nor can full-width letters and digits, so `ＰＤＦ` offers nothing.
- A placeholder or a shortcut offers no letter. That's a `%` with the run of English letters,
  digits, dots and `$` straight after it, a `{` up to the next `}` if there is one, and everything
  from a tab or `\t` on.
- In any language, a label with a capital or a digit alone in round brackets, plain or full-width,
  offers only that letter, underlined there. So `PDFで送信(S)` offers only S, and `PDF(Ｓ)` nothing.
  If there are several, the last counts, leaving out any in a placeholder or a shortcut.

### Pins

An edit that a pin couldn't survive is refused, with the reason. That's a label that loses the
pinned letter or stops offering it, or anything that would make rivals of two items with the same
pin.

A design that was saved with a pin on a letter that's no longer offered still opens and takes edits.
The item has that letter, and counts as having keys, until it's unpinned, and its letter picker says
what's wrong with it. It can't be pinned again. A released sequence with such a letter in it, even
from an outline's `&Ｐ`, is listed as changed unless a pin keeps it.

### How letters are chosen

Pins come first. After that, each of these priorities outranks all those below it.

1. As few commands as possible are out of reach. A menu with no letter strands all that's in it.
2. As few commands as possible lose their familiar sequence.
3. The commands that do lose out are the least used.
4. As few menus as possible are out of reach.
5. Items keep their old letters, or else get ones that begin words, the busiest first. Thin letters,
   ones with tails and accented ones come last. After an apostrophe, three letters or more are a
   word, as in `l'image`, and fewer are an ending, as in `What's`.

So a submenu of new commands only disturbs a familiar one if more commands then have keys. But one
more command within reach is worth any number of changed sequences, since the page lists them and
pins prevent them.

The whole tree is weighed at once, so a menu's letter counts for every command below it. When items
can share letters, the search can be too long to finish. It then stops at the best answer so far,
and the page says so. Even then, shipping a release changes no sequence, and the released letters
are kept unless others are better by these priorities.

### Splits

- A menu is overcrowded when rivals leave one of its items with no letter, in any language. A split
  folds a group between dividers, or the end of the menu, into a "More" submenu.
- A split helps if fewer items lack a letter afterward, the submenu has a letter in every language,
  and no more commands are without keys than before, over all languages. Up to three that help are
  offered.
- So a split may cost one language keys if others gain as many, since rewording the submenu often
  cures that. Its suggestion names each language in which more commands would be without keys than
  now, and says how many more.
- A suggestion says how many commands would lose a familiar sequence that they have now, over all
  languages. If any would get theirs back, it says how many, separately.
- Suggestions wait for a **Suggest splits** button under each overcrowded menu if there are more
  than three such menus, or more than one in a design of over 1,000 labels, counting every item in
  every language. They're the same suggestions, and stay until you make an edit or select an item.

### Commands that are gone

Until the next release, a released command that's been deleted, removed by a merge or made into a
menu is listed whenever its old keys reach an item that they didn't reach in that release. It comes
first under Changed since release, in each language where that happens, with its old keys and all
that they now reach. Ship's question counts it. It has no say in how letters are chosen.

- Keys reach a menu if they end on it, and a command even if some are left over. It makes no
  difference in which states of a switch the gone command or the other item is shown.
- So a command that becomes a menu and keeps its keys isn't listed, and nor is one whose keys only
  reach an item that it shared them with. One that's deleted and typed in again is a new item.
- Earlier versions of the page kept no record of these, so one that went then isn't listed.

### Outlines and downloads

- An `&` mark only counts if the menus above it have one too, and the page warns of any that don't.
- Usage counts go in a last column, headed Uses. A menu has no count of its own, so one on its line
  is ignored.
- The downloaded outline has every language, item, divider and count, with untranslated cells blank
  and no letters marked.
- A plain `&` is written `&&`. Any other character that would be misread is written by its number,
  as in HTML, so `A | B` is `A &#124; B` and the label `--` is `&#45;-`. Both merges and Replace
  read such numbers back.
- The CSV for your app has the labels exactly. The one for a spreadsheet puts an apostrophe before
  anything that would run as a formula.

### Merging an outline

Paste an outline has two merges beside Replace the menus.

- **Update the menus** makes your menus those of the outline, with its order and dividers. It adds,
  moves and removes items. An item ends up a menu if it's on the bar, has lines under it, or matches
  an empty menu, which is one without even a divider. A command that becomes a menu keeps its count,
  unused, in case it becomes a command again.
- **Take its translations** takes only labels and counts, and skips lines that match nothing.

In both, columns match languages by exact name, with repeats paired in order, and a column that's
left over adds a language. The first column has to be your first language. A filled cell sets that
translation or count, and a blank cell or a missing column leaves yours alone. An `&` mark is
dropped, and pins or releases nothing. A bad line is refused as it is by Replace, and so is an
outline with no menus, unless you have none either.

**Lines match items** by the exact label in the first language, without its mark.

1. A label that's on just one line and on just one of your items matches wherever each is.
2. Any other line matches the item with its label in the menu that its own menu matched. The bar
   matches the bar. Repeats pair in order.

The page guesses no further. So a reworded item looks removed and added, and so does a repeated
label that changes menus. In an update's preview you can pair an added line with a removed item, and
unpair them. That item then takes the line's label, and rule 2 applies inside it. Pairs last while
the preview is open, and one lapses if another tab deletes its item or gives either half a match.

**The preview** lists what would change, or says that nothing would, and follows another tab's
saves. A list of more than ten starts out folded under its heading, which has its count. Apply is
one edit, for one Undo. Cancel or Escape changes nothing, and keeps the outline's text. While you're
choosing an item to pair, Escape closes just that list.

- A menu's order changes if the items that stay in it come in a new order. Its dividers change if
  there are more or fewer, or they fall elsewhere among those items.
- The blank translations that get filled are those of items that you keep. A count of 0 is listed
  like any other.
- A merge that a kept item's pin couldn't survive can't be applied, even in part. The preview gives
  each such pin's item, language and line, and has no sequences until they're mended.

### Adding the letters from the first language

The button is named for your first language, and works on the language that you're looking at. Each
item that has no letter there, because its label offers none, gains the letter that it has just then
in the first language. The advice under the item shows the label that it would get.

- The letter is written as on its key, in round brackets, at the end of the label or just before a
  closing `…` or `...`, as in `開く(O)…`. A doubled `……` stays whole, and a space that would come
  before the brackets is dropped.
- The brackets go where they would without a shortcut, which then follows them, as in
  `保存(S)…\tCtrl+S`. Any space before the shortcut is dropped.
- An item is left as it is if it has no letter in the first language, or one that its new label
  wouldn't offer, such as a full-width one. Any other that a saved pin gives it there is added as
  usual.
- Nothing gets pinned, and the label doesn't follow later changes in the first language.
- The button is there only when it would change a label, so never in the first language. It asks
  nothing, and one Undo takes it all back. The page then says how many labels changed, and how many
  items still have no letter.

**If a rival holds the letter,** it moves to another of its own, as `Webサイト` can from W to E. If it
can't, as when it's pinned or is `終了(O)`, it keeps the letter. The item is then left as it is, and
its advice says why. So is a menu with no commands to reach, if its letter would cost a familiar
sequence. Letters are then chosen as always. So a submenu whose commands gained theirs may now win a
letter that it had lost to a rival, and an empty menu may give its own up to spare a familiar one.

### Saving, undoing and replacing

- Each edit is saved at once, though a browser that's killed can lose the last minute's.
- The last 200 edits can be undone, until the page is reloaded or another tab saves.
- The browser asks before a reload takes a label, a name or a count that you're changing, or an
  outline that isn't loaded.
- If the saved design can't be read, the page says so, opens the sample, and offers what was saved
  as a download.
- Start from nothing, Load the sample, an outline and a file each ask before they replace your
  design, and say how many commands and pins it has, over all languages. Nothing is asked if it's
  exactly the sample, the blank design or the one coming in. A bad outline or file is refused before
  any question.
- Save a copy leaves that question open, and Cancel or Escape changes nothing, not even an outline's
  text. Undo brings back what was replaced.

## Limits

- An outline's first line is always taken for its languages. If you leave that line out, a first
  menu called File becomes a language called File.
- An `&` before a symbol becomes part of the label, with no warning. The Help menu `&?` comes back
  in the CSV as `&&?`, and `Zoom &+` as `&Zoom &&+`.
- Turkish ı and i count as one key, as do Greek ς and σ. So `&Izgara` and `&İleri` clash, and an
  underline can move from ı to i without being listed as a change.
- The rules for brackets and placeholders misjudge some labels. `Copyright (C)` offers only C, and
  `%(name)s` can be underlined in `name` or at its `s`, so pin a safe letter there.
- A command that you type in another language gets those words as its first language's label too,
  where it isn't shown as untranslated.
- A new command that nobody uses can move a busy one, if that's the only way for both to have keys.
- A search that's cut short can miss better letters. Of 400 menus with 32 to 44 items, 10 had an
  item unlettered that needn't be, and one had more commands disturbed. In such a menu, even a new
  count or a pin on an item's present letter can change half of the familiar sequences, to give one
  more command keys.
- Adding the first language's letters can leave a menu with no split that helps, since `移動(M)`
  then needs the only letter of the submenu `その他(M)`.
- That button can also cost a released command its only letter, when a rival submenu wins it. The
  message then counts the command as one that "still" has no letter. With empty submenus, a second
  press may change more labels.
- On a phone, most of a drag's preview is out of sight, and a finger can't scroll it.

## Times

Every edit letters the whole design again, and the page doesn't answer meanwhile. These times are
from Chromium, and in six languages unless they say otherwise.

| Step | Time |
|-|-|
| An edit, with 330 commands and a hard menu of 41 items | 0.2 s, and 0.1 s more to find splits |
| Finding that no split helps a menu of 100 items, or of 200 | 1 s, or 5 s |
| A merge's preview, with 330 commands or with 3,100 | 0.3 s, or 2 s |
| Each pairing in that preview | 0.1 s, or 1 s |
| Adding the letters to a seventh language at those sizes, or its Undo | 0.8 s, or 5 s |

The next table is for 1,440 commands in 144 submenus. `slow/overcrowding.mjs` measures it, and the
times doubled when the machine was busy.

| Overcrowded menus | Loading | Adding a command | Closing the inspector | Reloading |
|-|-|-|-|-|
| None | 0.6 s | 0.13 s | 0.03 s | 0.6 s |
| All 144 | 0.7 s | 0.16 s | 0.1 s | 0.7 s |

Closing the inspector, which is the side panel for one item, is the one step that more than doubles,
since it draws both lists of 144. Asking for one menu's splits there takes about 0.2 s. If just one
is overcrowded, its splits come unasked, and add that much to each step.

One long menu that shares letters is slower, mostly in the search. With 50 commands, three in five
of them on a switch, adding a command took 1 to 4 s, and up to 5 s after a release, on made-up
labels and on GTK's. Another such menu has taken about 7 s. On a busy machine, 100 commands took
28 s, and 60 commands in 20 languages took 15 s.

## The code

site/src/rules has no page in it.

| Job | Modules |
|-|-|
| Hold a design, and refuse one that's unsound | `draft`, `design`, `flaws`, `pins` |
| Say what a label offers | `letters`, `zones` |
| Search a tree, a menu and a group of rivals | `planner`, `sharing`, `matching`, `cost` |
| Hold one language's letters, for the page to look up | `rows`, `lettering`, `keymap` |
| Make an edit, or try one out | `edits`, `removal`, `folding`, `releases`, `borrowing`, `trial` |
| Merge an outline, and preview that | `counterparts`, `merge`, `comparison`, `forecast` |
| Work out the side panel's lists | `changes`, `habits`, `splits` |
| Read and write outlines, and write the CSV | `outline`, `handoff` |
| State the rules that are proved of edits, and of letters | `edit_rules`, `promises` |

In site/src, `workspace` has the design that's being worked on, `prompts` says which of the Design
menu's dialogs is open, and `parts` and `topics` have the pieces that lists share. Each other file
is one part of the page. Tests share `steps.tests`, `rules/helpers.tests` and
`rules/drawn_edits.tests`. Before you commit, run `stet prove --thorough` and then
`stet test --thorough --scripts`.

The page uses Stet's look, sortable, data_table, undo, dialog, menus, tabs, toasts, tooltips,
shortcuts, combobox, uploads and icons. It leaves these:

- **extra/diff_view** compares lines of text, but a merge's preview goes by item, with its pins,
  sequences and pairs.
- **extra/tree_view** reports a move only at the drop, and the preview needs it during the drag,
  which sortable's board gives.
- **extra/panes** keeps its panes side by side, but on a phone the side panel has to go below the
  menus or slide over them.
