# Reviews

## 2027-01-09, at 53c18f6

I drove the built page in Chromium: outlines, both merges and pairing, the English letters, drags by
mouse and keys, Try it, downloads, saved files, two tabs, full and damaged storage, refused edits,
double clicks, typing by input method, Undo in mid-drag, and random steps. I timed it on real
translations in up to 30 languages. On 4,150 generated designs with submenus, pins, sharing and
releases, I checked that a release, a new order, saving and merging a design's own outline change
nothing. I didn't reach a menu whose search is cut short, so that known gap is untried. I found no
lost work, no panic and no proved rule broken.

### Bugs

**1. The letter in a Japanese label's brackets isn't its key if the label has a Latin word too.**
Load this, look at 日本語, and press Add the letters from English.

    English | 日本語
    File | ファイル(F)
      Save | 保存
      Send as PDF | PDFで送信(S)

- Right: `PDFで送信(S)` is F S. The brackets are how such a label tells its reader the key, as
  README.md and the ticket say. No two items seen together should both show `(S)`.
- Seen: it's F P, even before the press, when S is free. The press then makes `保存(S)`, so both
  show `(S)`, and in Try it, F S runs 保存. The CSV for the app has `保存(&S)` and `&PDFで送信(S)`.
  The page warns of nothing. It happens without the button too: alone in a menu, `PDFで送信(S)`
  takes P, and F S does nothing.
- The outline's own mark moves in the same way. `PDFに印刷(&P)`, under `ファイル(&F)`, should come
  back as it went in, but the CSV has `&PDFに印刷(P)`.

README.md's point 5 allows P as a word beginning, but no owner would ship these labels.

**2. With many overcrowded menus, each edit and each reload freezes the page for up to minutes.**
Load the outline that this prints, which has 1,440 commands, and add a command to the first menu.

    print("English | Deutsch | Français | Español | Italiano | Polski")
    for menu in "ABCDEFGHIJKL":
        print("Menu", menu)
        for group in "ABCDEFGHIJKL":
            print("  Group", group)
            for tool in "Pen Pencil Line Spline Ellipse Lasso Slice Clone Pan Lens".split():
                print("   ", tool)

- Right: a second or so. It takes 0.8 s with Zoom in place of Lens, so that no menu is overcrowded.
  README.md says that finding splits adds about 0.1 s, and gives 5 s for an edit at 3,100 commands.
- Seen: 32 s with no response. Loading it, closing the inspector and reloading each took 34 s, so
  the saved design is that slow to open every time. An edit in the inspector takes 0.9 s.
- With GTK's real labels and translations, in submenus of 25 commands, adding one command took:

  | Commands | Languages | Overcrowded menus | Time |
  |-|-|-|-|
  | 1,000 | 20 | 40 | 34 s |
  | 3,000 | 6 | 118 | 120 s |

  A smaller app, with 427 commands in 30 languages and 6 overcrowded menus, took 3 s.

### For the owner to decide

README.md allows each of these or is silent on it, and I saw each in the page.

- **A deleted command's keys can go to another without a word.** Load `&File` with `&Save` and
  `&Open`, delete Save, and add Shred. F S now runs Shred. The page says "1 of 1 familiar sequences
  kept" and "No familiar sequence has changed", and Ship says that it changes 0.
- **Adding the English letters can take away a menu's split suggestions.** Under Tools, put Move,
  Pen, Pan, Nap, Ape and Pane, with labels in 日本語 that offer no letter. Three splits are offered.
  After the press it's "No split was found that helps". The new submenu is always `その他(M)`, and
  Move is now `移動(M)`.
- **The button can take a released command's only letter.** With `&Zoom | ズーム(&Z)` beside a
  submenu `&Size | サイズ(Z)` of two commands in kanji, the press leaves ズーム with no keys. The
  message counts it as "1 item still has no letter", as if it had none before.
- **The button skips a label whose letter a rival needs,** such as 開く beside `終了(O)`, though the
  ticket makes no such exception. The advice says why.
- **One press isn't always enough if there are empty submenus.** Under `&File | ファイル(&F)`, put
  `&Draw | 描画`, `&New | 新規`, `D&ump | &Dump`, and submenus NG and GD that hold only a divider.
  The first press changes 新規 and takes NG's letter, and a second changes 描画.
- **An `&` before a symbol becomes part of the label.** The Help menu `&?`, usual in German and
  French Windows apps, comes back in the CSV as `&&?`, and `Zoom &+` as `&Zoom &&+`. No warning
  names those lines.
- **A new command that nobody uses can move a busy one.** Beside `&Save` (9,000 uses) and `Save &As`
  (8,000), a new AS with 0 uses takes F A. The change is listed.

## 2027-01-09, at 55f30f3

I looked where the review above didn't. In Chromium I tried touch at a phone's size, with drags that
were dropped, cancelled and refused. I also tried a tab that was frozen or came back by Back while
another saved, the table's search and columns, what a split's suggestion says, placeholders in
labels, and Turkish, Greek, Arabic, Hebrew, Hindi and Thai. In a test, I shipped 260 generated
designs three times each, with real labels, nested menus and sharing. The search was cut short in
455 of those 780. No release changed a sequence, and no deletion, count or pin that I then tried
moved a familiar one unless more commands had keys. I found no lost work and no panic.

### Bugs

**1. A split says that it "costs no familiar sequence", and then changes one.** Load this, which is
the sample's Tools menu, and press the first suggestion, "Clone, Pan, Lens".

    English | Uses
    &Tools
      &Pen | 4400
      Pen&cil | 2100
      &Line | 1300
      Spli&ne | 240
      &Ellipse | 880
      Lass&o | 1150
      &Slice | 280
      Clone | 520
      P&an | 1700
      Lens | 160

- Right: it says that it costs one familiar sequence, and perhaps that it wins back another. Pan was
  released as T A and still has it, and the split takes it away. README.md promises "the right
  counts", and this is the figure that a designer chooses a split by.
- Seen: "Fills 1 missing letter, costs no familiar sequence". After the press, Pan, with 1,700 uses,
  is T M A and is listed under Changed since release 1. Spline, with 240, has its T N back. Hovering
  shows Pan's new keys, but nothing there says that its old ones were familiar.
- The untouched sample does it too. Its first suggestion says "costs 2 familiar sequences" and takes
  four: Pan's, in every language. Two others come back. Neither the page nor README.md says that the
  figure is losses less gains.

### For the owner to decide

README.md allows each of these or is silent on it, and I saw each in the page.

- **Pinning the letter that an item already has can change half of a long menu.** Take
  `long_menu(1, 44)` from the tests' helpers, ship it, and pin `ltoaaemccrom` to the R that it's
  using. Familiar sequences kept falls from 40 of 40 to 19 of 40, for one more command with keys.
  Changing a count can do the same. Such a pin or count moved familiar sequences in 12 of 1,560
  tries on my designs, and once moved 45.
- **A placeholder or a shortcut in a label can get the letter, which breaks it in the app's CSV.**
  Beside `&Undo`, `&Redo` and `&Paste`, `Undo %s` comes out as `Undo %&s`, and `Redo {name}` as
  `Redo {&name}`. Beside `&Save` and `Save &As…`, `Share\tCtrl+K` comes out as `Share\&tCtrl+K`.
  There's no warning.
- **Turkish ı and i count as one key, though a Turkish keyboard has both.** `Yazd&ırma Önizlemesi`
  comes back as `Yazdırma Ön&izlemesi`, under "No familiar sequence has changed". `&Izgara` and
  `&İleri` are taken to clash, so İleri moves to E. Greek `Αποθήκευση ω&ς…` moves from ς to σ in the
  same way.
- **A command that's typed in another language gets those words as its English label.** Look at
  Deutsch, and add Drucken. English has Drucken too, not shown as untranslated, and the CSV has
  `&Drucken` in every language.
- **On a phone, most of a drag's preview is out of sight.** At 390 by 800, dragging the sample's Save
  into Export shows two of the eight changes, and the panel doesn't take a finger to scroll it.

### More on the two bugs of the review above

- The bracketed letter is passed over in other scripts too, with no Latin word. Under `फ़ाइल (&F)`,
  the Hindi `बाहर (Q)` comes out as `&बाहर (Q)`.
- One long menu with sharing is enough to make edits slow. With GTK's labels, and three in five
  commands on a switch, adding a command took 4 s with 50 commands in six languages, 15 s with 60 in
  20, and 28 s with 100 in six. A test was running on the same machine.
