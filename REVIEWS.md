# Reviews

## 2027-01-09, of 62dd84e

Two bugs were found, and both need a second tab. All that's below was seen in the built page, in
Chromium. Each case starts from the example unless it says otherwise.

### Bugs

**1. Choose pins saves a pin other than the one that it shows, if another tab has changed the board.**

- On Radios, open Choose pins for TX, and choose board Lamps and pin J5.1. In another tab, edit
  Lamps, remove J5 and save. Edit it again, add a connector named AUX with Lamp ticked, and save.
  The first tab's form still reads "J5.1 · free". Press Save.
- It should be refused, since the chosen pin is gone. README.md says that a control gets the pins
  that were chosen, and that the form won't save over another tab's change.
- It closed without a warning, and TX was at **Lamps AUX.1**. This form is how a wire that's already
  soldered gets recorded, so the table and the labels would then be wrong about it.
- Swapping two names does the same. Choose Right J1.1 for IDENT, swap the names J1 and J2 of Right
  in another tab, and press Save. The form read J1.1, and IDENT was at **Right J2.1**.

**2. A move to a panel that another tab has taken away goes to a different panel.**

- In one tab, add a panel named Spare. In a second, open Move controls on Radios, tick IDENT and
  choose Spare. In the first, press Undo, which takes Spare away, and add a panel named Overhead. In
  the second, press Move.
- It should be refused, with IDENT still on Radios, as "Moving controls" in README.md and the
  ticket's case 6 say. It is refused if the panel goes by Remove panel.
- The dialog's choice turned by itself from "Spare (removed)" to "Overhead", and the page said
  "Moved 1 control to Overhead." Nothing is lost, and Undo puts it back.

### For the owner to decide

These could hurt a builder, though they may be meant. README.md names most of them.

- **A browser that won't save says so only once.** With site data blocked, mark Throttles as
  soldered, and dismiss "Your changes couldn't be saved on this device." Then mark Breakers. It reads
  "48 of 48 connections soldered" with no warning, and 0 of 48 after a reload. Controls that are
  added with the storage full go the same way. Should the warning stay until a save works?
- **Two tabs that save at once lose one change,** even a solder mark, and neither says so. That
  happened in 7 of 8 tries at the same moment, 2 of 8 at 5 ms apart, and none of 8 at 20 ms.
- **Three renames relabel a soldered wire.** On Bench, rename J1 to X, J2 to J1 and X to J2. NOSE
  was soldered at J1.7, and is listed at J2.7. Nothing says to print the labels again.
- **Two wires' labels can read alike.** "IDENT" pasted with a zero-width space or a soft hyphen is
  accepted beside IDENT. So is a Cyrillic "ТХ" beside TX, and in a file, a name that differs by a
  doubled space. Connector "Top J1" of board "Main" and "J1" of "Main Top" both print "Main Top J1.7".
- **Many splits of a planned panel are refused,** such as LAMP TEST without RESET, and so is moving
  the soldered GEAR. Both say why, and both are open questions in README.md.
- **The planner can advise a board that isn't needed.** README.md's seven lamps fit boards of 100 and
  190 mA, but it leaves one out and says "Add a board, or raise a limit."
- **A long price list is slow.** An order for 450 controls from 25 designs took 90 s.

### Tried, with nothing found

- 60 random cockpits with boards of random pins, each planned or bought for three times, with some
  connections soldered and a panel added in between. A separate checker compared what was saved with
  the spec's rules, and with the dialog's figures, the labels and the CSV.
- Up to 700 controls on 24 different boards, with a lamp that no board can light. A plan took up to
  7 s, and an order from the starting designs up to 20 s.
- Printing to PDF: a table of 983 lines, and both printouts with the longest names in dark mode.
- Numbers at and past their limits, names such as `__proto__`, `=1+1` and `<b>x</b>`, and files that
  are cut short, are opened twice or break a rule.
- Moving a whole grid onto a planned panel, planning more, soldering it and undoing those steps.
  Ctrl+Z inside a dialog, and Undo in a tab that Back has brought back after another tab's change.

A crash of the browser and a saved text that can't be read weren't tried.
