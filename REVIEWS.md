# Reviews

## 2027-01-08, at cf16c6b

Three bugs, all in what a touch or a key takes hold of. I found no wrong figure and no panic.

I drove the built site in headless Chromium, by mouse, keys and emulated touch, and on no real phone.

- About 1,000 random steps, at widths of 390, 800 and 1280: settings, ideas, naps, drags, nudges,
  copies, Delete, Undo and Redo. The plan, the notice of lost sleep, the three cards and the table
  always matched a separate model in Python.
- Two tabs, a tab that missed a save, the Back button, a saved plan cut short, full and blocked
  storage, double presses, and a right click during a drag.
- The largest plan, 825 naps on seven and seven. No nudge or drag that I timed took half a second.

### Bugs, worst first

Each starts from the original roster and its sample. The phone is 390 px wide, with touch.

**1. On a phone, a tap that slips 3 px moves the sleep, and the move is saved.**

- Input: put a finger on the middle of Thursday's sleep, let it slip 3 px to the right, and lift it.
  Chromium counts that as a tap: it sends a click, and no touchmove. Tap "Copy to next day", and reload.
- Right: the tap only chooses the sleep, and Thursday and Friday are still 07:30–13:00. A tap is how
  a finger reaches a sleep's buttons, and a finger is seldom perfectly still.
- Seen: both are 07:45–13:15. A slip of 8 px gives 08:00–13:30, and 14 px gives 08:15–13:45, and
  Chromium counts those as taps too. A slip of 2 px moves nothing.

**2. On a phone, dragging a nap's handle changes the sleep next to it.**

- Input: add a nap on Wed 07:30–09:00, and tap Tuesday's sleep, which ends at 06:00. Each has its own
  bar drawn in the gap between them. Drag the nap's bar, just left of the nap, an hour to the right.
- Right: the nap becomes 08:30–09:00, as it does with a mouse. It's the nap's handle that was held.
- Seen: the nap stays, and Tuesday's sleep now ends at 07:00. The same happens with a gap of
  1 h 45 min, and not with one of 2 h.

**3. Redo can pass the focus to another sleep, and Delete then removes that one.**

- Input: press "Nap before the first night". Click Monday's sleep, and press Delete and then Ctrl+Z.
  Press "Nap before the first night" again, which changes nothing. Click Thursday's sleep, and press
  Ctrl+Shift+Z and then Delete.
- Right: Delete removes Thursday's sleep or nothing, since the reader picked no other. Without the
  idea's second press, it removes nothing.
- Seen: Redo puts the focus on Friday's sleep, and Delete removes that. Undo can bring it back.

### For the owner to decide

These do what README.md says, but could hurt or mislead a reader.

- **By the keys, the notice of lost sleep gives only the last step's loss.** After "Sleep, then fly",
  take "Drive home" from 1 h to 5 h with the down arrow. Saturday's bedtime goes from 20:00 to 22:30,
  and the page says "15 min of sleep was lost." Choosing 5 h at once says 2 h 30 min.
- **Two losses get no notice.** A tab that missed another's save drops the reader's next edit, and a
  saved plan that can't be read gives way to the sample. The page says nothing of either.
- **A 15-minute nap resets the drive's hours awake.** One on Sat 07:45–08:00 takes them from
  22 h 30 min to 3 h 30 min. Only the two lines below show how little was slept.
- **On a phone, a handle can cover a free hour.** A tap in the middle of Thu 06:30–07:30 takes hold of
  Thursday's bedtime, and adds no nap.
