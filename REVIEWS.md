# Reviews

Bugs 1 to 5 below have been fixed, and so has the arrow key after a finger's drag. The owner settled
the other points, and README.md lists them under "Limits that stay".

## 2027-01-08, at cf16c6b

Three bugs, all in what a touch or a key takes hold of. I found no wrong figure and no panic.

I drove the built site in headless Chromium, by mouse, keys and emulated touch, and on no real phone.

- About 1,000 random steps, at widths of 390, 800 and 1280: settings, ideas, naps, drags, nudges,
  copies, Delete, Undo and Redo. The plan, the notice of lost sleep, the three cards and the table
  always matched a separate model in Python.
- Two tabs, a tab that missed a save, the Back button, a saved plan cut short, full and blocked
  storage, double presses, and a right click during a drag.
- The largest plan, 825 naps on seven and seven. No nudge or drag that I timed took half a second.

### Bugs, worst first

Each starts from the original roster and its sample. The phone is 390 px wide, with touch.

**1. On a phone, a tap that slips 3 px moves the sleep, and the move is saved.**

- Input: put a finger on the middle of Thursday's sleep, let it slip 3 px to the right, and lift it.
  Chromium counts that as a tap: it sends a click, and no touchmove. Tap "Copy to next day", and reload.
- Right: the tap only chooses the sleep, and Thursday and Friday are still 07:30–13:00. A tap is how
  a finger reaches a sleep's buttons, and a finger is seldom perfectly still.
- Seen: both are 07:45–13:15. A slip of 8 px gives 08:00–13:30, and 14 px gives 08:15–13:45, and
  Chromium counts those as taps too. A slip of 2 px moves nothing.

**2. On a phone, dragging a nap's handle changes the sleep next to it.**

- Input: add a nap on Wed 07:30–09:00, and tap Tuesday's sleep, which ends at 06:00. Each has its own
  bar drawn in the gap between them. Drag the nap's bar, just left of the nap, an hour to the right.
- Right: the nap becomes 08:30–09:00, as it does with a mouse. It's the nap's handle that was held.
- Seen: the nap stays, and Tuesday's sleep now ends at 07:00. The same happens with a gap of
  1 h 45 min, and not with one of 2 h.

**3. Redo can pass the focus to another sleep, and Delete then removes that one.**

- Input: press "Nap before the first night". Click Monday's sleep, and press Delete and then Ctrl+Z.
  Press "Nap before the first night" again, which changes nothing. Click Thursday's sleep, and press
  Ctrl+Shift+Z and then Delete.
- Right: Delete removes Thursday's sleep or nothing, since the reader picked no other. Without the
  idea's second press, it removes nothing.
- Seen: Redo puts the focus on Friday's sleep, and Delete removes that. Undo can bring it back.

### For the owner to decide

These do what README.md says, but could hurt or mislead a reader.

- **By the keys, the notice of lost sleep gives only the last step's loss.** After "Sleep, then fly",
  take "Drive home" from 1 h to 5 h with the down arrow. Saturday's bedtime goes from 20:00 to 22:30,
  and the page says "15 min of sleep was lost." Choosing 5 h at once says 2 h 30 min.
- **Two losses get no notice.** A tab that missed another's save drops the reader's next edit, and a
  saved plan that can't be read gives way to the sample. The page says nothing of either.
- **A 15-minute nap resets the drive's hours awake.** One on Sat 07:45–08:00 takes them from
  22 h 30 min to 3 h 30 min. Only the two lines below show how little was slept.
- **On a phone, a handle can cover a free hour.** A tap in the middle of Thu 06:30–07:30 takes hold of
  Thursday's bedtime, and adds no nap.

## 2027-01-08, a second review, at 258f6b3

Two more bugs, both in scrolling the page with a finger. I found no wrong figure and no panic. The
code is the same as in the review above, and I didn't try its three bugs again.

I drove the built site in headless Chromium, by mouse, keys and emulated touch, and on no real phone.

- The essay: all 103 guesses, and every stop of the pressure and rhythm sliders. The figures were right.
- What's drawn, under 150 random rosters and plans, at widths of 360, 800 and 1280: the three curves,
  the dips' dots, the lowest hour's band and signpost, the axes, the stacked nights and the clock's
  shift. All agreed with a separate model, or with the cards and the table.
- Swipes, long presses, two fingers, the wheel during a drag, and presses at the timeline's edges.
- The order of Tab, Ctrl+Z with Caps Lock and a Russian layout, two quick presses of Remove and the
  signpost, and the settings after Back and after a missed save.
- Widths down to 320, large text and forced colors. I didn't try a screen reader.

### Bugs, worst first

Each starts with nothing saved. The phone is 390 px wide, with touch.

**4. On a phone, scrolling the page from the guess's chart replaces the reader's guess.**

- Input: in "Wednesday into Thursday", put the marker on 05:15. Put a finger on the middle of the
  chart, and swipe straight up 150 px, as one would to bring "Combine the curves" into view. Tap that.
- Right: "Your guess, 05:15, is right in it." The reader only scrolled, and the chart fills about a
  third of the screen, just above the button.
- Seen: the page scrolls, and the guess jumps to where the finger landed, and is saved. The answer is
  "Your guess, 18:45, is 10 h 3 min before it." A swipe down does the same.

**5. On a phone, scrolling the page from a sleep chooses it, and Remove then takes that one.**

- Input: combine the curves, and add a nap on Thu 15:00–16:30, which is then chosen. Put a finger on
  Thursday's sleep beside it, and swipe straight up 150 px to scroll the page. Tap "Remove".
- Right: the nap goes. The reader picked nothing else, and a scroll isn't a tap.
- Seen: Thursday's 07:30–13:00 goes, and the nap stays. The swipe had moved the white outline to that
  sleep, and changed the heading from "Thursday's nap" to "Thursday's sleep". The focus stayed on the nap.

### For the owner to decide

README.md allows these or doesn't speak of them, but they could hurt or mislead a reader.

- **After a finger's drag, an arrow key can replace the whole plan.** On a touch screen with a
  keyboard, set "Day shifts" to 3, drag Friday's sleep with a finger, and press the right arrow. The
  sleep shows as chosen, but the setting still has the focus. It goes to 4, and the plan becomes that
  roster's sample. Undo brings it back.
- **Spreading two fingers on a sleep, as if to zoom, moves it.** With both on Thursday's sleep, and
  each moving 36 px outward, it becomes 09:30–15:00 and is saved. My emulation couldn't zoom any part
  of the page, so try this one on a real phone.
- **Forced colors, as in Windows' contrast themes, hide much of the roster.** The sleeps' handles, the
  chosen sleep's outline and the lowest hour's band vanish. The stacked nights show no sleep, work,
  travel or clock's low, and three of the four lines in the key look alike.
- **Large text covers a button.** At 360 px wide with the browser's text at 24 px, choose Tuesday's
  sleep. The note on why it can't be copied lies over "Up later", and a tap there does nothing. At
  390 px, "Day shift starts" reads "06…".
- **A day sleep can take the day before's name.** With a start of 04:00, move Thursday's sleep to
  Thu 04:45–10:15, after the night's bus. It's headed "Wednesday's sleep".
- **Undo goes back only 1,000 steps,** and each repeat of a held arrow key is one. README.md gives no limit.
