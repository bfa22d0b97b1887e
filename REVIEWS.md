# Reviews

## 2027-01-09, a second look, of bc97344

No new bug was found. The code hasn't changed since the review below, so its two bugs stand. All
that's here was seen in the built page, in Chromium, and each case starts from the example.

**Bug 2 below has a twin in the price list.** Add a Wren 24 named Spare. In a second tab, open Add
one of my boards, choose Spare, and give a name and a price. In the first, press Undo, and add a
Firefly 64 named Overhead. In the second, press Add. It should be refused, since Spare is gone. The
choice had turned by itself to Overhead, and the design was saved with its 900 mA, not Spare's 120.

### For the owner to decide

- **A search drops the table's ticks, and doesn't say so.** On Connections, search for GO AROUND and
  tick it, search for AP DISC and tick it, and press Mark soldered. Only AP DISC is marked. The footer
  does read "1 of 1 selected", but a builder who misses that has a soldered wire that isn't locked.
- **A filtered CSV looks like the whole table.** Search for NOSE, and press Download CSV. The file has
  that one connection, under the usual name. The screen's heading says "(filtered)", but the file doesn't.
- **Editing one lamp can unplan others, and they aren't named.** Change AP ON from 10 to 90 mA. It
  keeps its pin, and HDG ON, NAV ON, APR ON and ALT ON lose theirs. The page says only "4 planned
  connections no longer fit."
- **A connector that's named by a number makes pins look like decimals.** Rename J1 of Lamps to 1. The
  CSV has WARNING at `1.1` and R BLEED at `1.10`, which a spreadsheet is likely to show alike. There
  was no spreadsheet here to try it in.

### Tried, with nothing found

- Killing the browser: after changes in two tabs, again while it reopens, after the clock goes back
  a day, and after a cut-short saved text is set aside. Also reloading or quitting right after a
  change, Undo in a tab that was frozen, and Save file with the storage full.
- 60 runs of 90 random steps in one tab: choosing pins, editing controls and boards, soldering,
  planning, buying, Undo and Redo. A separate checker compared what was saved with what each form
  showed and with the spec's rules, and checked that Undo asks just when it would lose a mark.
- Numbers typed key by key, such as `12,5`, `1.500`, `1e3` and `150 mA`, and a pin count typed over
  another. Names with half an emoji or a NUL, ranges near 2^63, and a file with a BOM and CRLF.
- Printing the table after scrolling it and from a phone's width, marking all of its lines at once,
  sorting the Move dialog after ticking, and every screen once the network has gone.
- Orders for nine large cockpits, such as 100 small panels, 200 selectors of 24 positions and 300
  lamps of 150 mA. The slowest took 4 s.
- 180 planned cockpits with one panel soldered and the rest cleared. None was wrongly told that
  moving its soldered connections would save a board.

## 2027-01-09, of 62dd84e

Two bugs were found, and both need a second tab. All that's below was seen in the built page, in
Chromium. Each case starts from the example unless it says otherwise.

### Bugs

**1. Choose pins saves a pin other than the one that it shows, if another tab has changed the board.**

- On Radios, open Choose pins for TX, and choose board Lamps and pin J5.1. In another tab, edit
  Lamps, remove J5 and save. Edit it again, add a connector named AUX with Lamp ticked, and save.
  The first tab's form still reads "J5.1 · free". Press Save.
- It should be refused, since the chosen pin is gone. README.md says that a control gets the pins
  that were chosen, and that the form won't save over another tab's change.
- It closed without a warning, and TX was at **Lamps AUX.1**. This form is how a wire that's already
  soldered gets recorded, so the table and the labels would then be wrong about it.
- Swapping two names does the same. Choose Right J1.1 for IDENT, swap the names J1 and J2 of Right
  in another tab, and press Save. The form read J1.1, and IDENT was at **Right J2.1**.

**2. A move to a panel that another tab has taken away goes to a different panel.**

- In one tab, add a panel named Spare. In a second, open Move controls on Radios, tick IDENT and
  choose Spare. In the first, press Undo, which takes Spare away, and add a panel named Overhead. In
  the second, press Move.
- It should be refused, with IDENT still on Radios, as "Moving controls" in README.md and the
  ticket's case 6 say. It is refused if the panel goes by Remove panel.
- The dialog's choice turned by itself from "Spare (removed)" to "Overhead", and the page said
  "Moved 1 control to Overhead." Nothing is lost, and Undo puts it back.

### For the owner to decide

These could hurt a builder, though they may be meant. README.md names most of them.

- **A browser that won't save says so only once.** With site data blocked, mark Throttles as
  soldered, and dismiss "Your changes couldn't be saved on this device." Then mark Breakers. It reads
  "48 of 48 connections soldered" with no warning, and 0 of 48 after a reload. Controls that are
  added with the storage full go the same way. Should the warning stay until a save works?
- **Two tabs that save at once lose one change,** even a solder mark, and neither says so. That
  happened in 7 of 8 tries at the same moment, 2 of 8 at 5 ms apart, and none of 8 at 20 ms.
- **Three renames relabel a soldered wire.** On Bench, rename J1 to X, J2 to J1 and X to J2. NOSE
  was soldered at J1.7, and is listed at J2.7. Nothing says to print the labels again.
- **Two wires' labels can read alike.** "IDENT" pasted with a zero-width space or a soft hyphen is
  accepted beside IDENT. So is a Cyrillic "ТХ" beside TX, and in a file, a name that differs by a
  doubled space. Connector "Top J1" of board "Main" and "J1" of "Main Top" both print "Main Top J1.7".
- **Many splits of a planned panel are refused,** such as LAMP TEST without RESET, and so is moving
  the soldered GEAR. Both say why, and both are open questions in README.md.
- **The planner can advise a board that isn't needed.** README.md's seven lamps fit boards of 100 and
  190 mA, but it leaves one out and says "Add a board, or raise a limit."
- **A long price list is slow.** An order for 450 controls from 25 designs took 90 s.

### Tried, with nothing found

- 60 random cockpits with boards of random pins, each planned or bought for three times, with some
  connections soldered and a panel added in between. A separate checker compared what was saved with
  the spec's rules, and with the dialog's figures, the labels and the CSV.
- Up to 700 controls on 24 different boards, with a lamp that no board can light. A plan took up to
  7 s, and an order from the starting designs up to 20 s.
- Printing to PDF: a table of 983 lines, and both printouts with the longest names in dark mode.
- Numbers at and past their limits, names such as `__proto__`, `=1+1` and `<b>x</b>`, and files that
  are cut short, are opened twice or break a rule.
- Moving a whole grid onto a planned panel, planning more, soldering it and undoing those steps.
  Ctrl+Z inside a dialog, and Undo in a tab that Back has brought back after another tab's change.

A crash of the browser and a saved text that can't be read weren't tried.
