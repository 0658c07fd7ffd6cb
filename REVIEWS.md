# Reviews

## 2027-01-09, at b2ea220

**Tried,** on the released page in Chromium:

- 844 sheets of 120 random plans, exact and rounded, with up to 50 keyframes and six trimmed batches,
  and 12 of Fit's answers, against a separate model in Python. The steps' order, times and
  temperatures, the phases, the colors and the all-clears agreed. The fullest Fit took 2 seconds.
- A PDF of six rounded sheets of 51 steps, in dark mode, and the sheets on a 320 px phone.
- Files that are cut short, doubled, oddly named or out of range, odd numbers in fields, full
  storage, unreadable saves, two tabs, double clicks, shortcuts under dialogs, and an edit in a fit.

No proved rule failed, nothing panicked, and the rounded sheets showed no bug.

### Bugs

**1. A keyframe that's added or dragged is listed below steps that it comes before, and the other
batches are then reported as out of order.**

- Input: on a first visit, load "Too gentle" and follow Río Claro, which never cracks. Step 4, "Air
  to 80% at first crack", waits at the end of its roast, at 20:00. Drag step 1 from 3:23 to 10:00.
- Right: it has passed steps 2 and 3 and not step 4, so it becomes step 3. README.md has a drag move
  a keyframe in the list past those that it passes on the timeline. With La Loma followed, a drag
  to about the same temperature does that, and nothing is out of order.
- Seen: the list has "Step 3: Air to 80% at first crack" and then "Step 4: Air to 55% at 177 °C",
  marked "Out of order in Alto Sol and La Loma". Each of those gains "Step 4 fires out of order".
- Likewise, in place of the drag, put the playhead at 10:00 and press "Add air". "Air to 55% at
  172 °C" becomes step 5, below first crack, with the same warnings. In neither case did the roaster
  ask for that order.

**2. A step that waits on a first crack that never comes can't be dragged into the roast.** This one
is small, and a test suggests that it's meant, so it may be README.md that's wrong.

- Input: load "Too gentle", follow Río Claro, and drag step 4, or the drop, far to the left.
- Right: README.md says of a step that never fires, "Dragging it left brings it into the roast".
- Seen: it doesn't move, it still never fires, and the page doesn't say why.

### For the owner to decide

Each of these is allowed by README.md or by the claims, and each was seen with La Loma followed.

- **Should "Tie all to the beans" be allowed to cost the all-clear?** Its check looks at times and
  order, and not at findings. In "New recipe", with heat to 75% at 7:25 and to 65% at 7:30, both
  become 176 °C, and step 1 is then overridden in every batch. With heat to 85% at 3:10, 35% at 4:45
  and 60% at 8:20, La Loma gains a stall. The findings show, but there's no toast. All of these
  keyframes, and those of the next case, glide for 0:20.
- **Should a second press tie the step that the first one held back?** In "New recipe", set heat to
  70% at 3:35, 55% at 6:40 and 35% at 8:15. The first press moves the drop from 17:00 to 17:20, and
  says "1 step stays on the clock, to keep La Loma's timing". The second ties that step, and the drop
  is at 17:38. The 20 seconds hold for each press, and not for both.
- **Should an overridden keyframe still change the roast?** README.md says that it comes to nothing,
  but the overriding glide starts from its level. In "New recipe", at 2:00 set heat to 0% with no
  glide, and then to 75% with a glide of 2:00. "Step 1 is overridden", yet deleting it changes the
  roast time from 12:16 to 10:51.
- **Is it all right that a rounded sheet shortens a delay?** In the house recipe, make step 6 "first
  crack + 0:29". The sheet has first crack at 8:00 and that step at 8:25. It's never before the real
  milestone, and the ticket's rules leave no other time for it.
- **Should Undo put the oldest earlier plan back in the list?** With ten listed, choose the oldest,
  press Undo and reload. That plan is then gone for good, though it was only looked at. It's settled
  that it may leave the list when chosen, but after the Undo it isn't on the page either.

## 2027-01-09, second review, at 4dfe6cc

The code is as it was for the review above, so its bugs and questions stand. This one looked at
editing, where that one looked mostly at the figures.

**Tried,** on the released page in Chromium:

- 74 random sessions of 60 clicks, drags, keys and typed values. Nothing panicked, Undo led back to
  the first plan and Redo to the last, and a reload showed the same page.
- Adding keyframes close to others, changing what a step is tied to, and both "Tie all" buttons on
  every example and batch. Dragging and tying stayed quick with 50 keyframes and six batches.
- Touch, a phone on its side, sorting the results, and printing sheets that were scrolled.
- A frozen tab, the Back button after another tab's save, blocked storage, the same file opened
  twice, and files with a byte order mark, in Latin-1 or with huge ids. None of these lost work.

No proved rule failed.

### Bugs

Each starts from a first visit, with La Loma followed.

**1. A keyframe that's added just after another can land before it, and is then undone by it.**

- Input: load "By the clock", whose step 5 is "Heat to 50% at 7:30". Put the playhead at 7:33, press
  "Add heat", whose tip says "At 7:33", and set the level to 10%. A double click low in the Heat lane
  at 7:33 does the same.
- Right: it comes after step 5, where it was put, and the heat goes to 10% for the rest of the
  roast. Added at 7:35 it does, and La Loma then stalls and is dropped at 203.5 °C.
- Seen: it's "Heat to 10% at 195 °C", fires at 7:28, and is listed above the 7:30 step, which takes
  over two seconds later. At 8:20 the heat is 50%. La Loma is dropped at 209.3 °C with the all-clear,
  and nothing says that the keyframe changed sides.
- It can also land on the other keyframe. In the house recipe, press "Add heat" at 6:18, four seconds
  after step 4. Both are then at 180 °C, and every batch has "Step 4 is overridden".

**2. A drag that's let go in another tab never ends, and the page shows a plan that isn't saved.**

- Input: drag step 1 from 2:00 to 3:19. With the button still down, switch to another tab, and let
  go there. Come back, and move the pointer along the Air lane with no button down. I sent the mouse
  and the switch of tabs through Chromium's DevTools protocol, and haven't tried it by hand.
- Right: the drag is over, so the step is saved at 3:19 or is back at 2:00. README.md says that
  what's shown is saved, except during a drag.
- Seen: the step follows the bare pointer, here to 5:17, and stays there through clicks elsewhere.
  The results, the sheets and a download all have 5:17, but nothing is saved, and a reload has 2:00.
  Undo is unavailable, and the shortcuts do nothing until Escape is pressed.

**3. "Tie all to the beans" miscounts the steps that it leaves on the clock.** This one is small.

- Input: load "By the clock", set step 2's level to 10%, and press "Tie all to the beans".
- Right: "4 steps stay on the clock", as the page says when it holds back other steps. Steps 4, 5, 6
  and the drop are still on it.
- Seen: there's no message, just as when every step was tied.
- The number can be wrong too. In "New recipe", set air to 40% at 0:00, and heat to 70% at 3:35, 55%
  at 6:40 and 35% at 8:15, each with a glide of 0:20. The page says "1 step stays on the clock", and
  two do.

### For the owner to decide

- **Should tying one step to a temperature keep within 20 seconds, as "Tie all" does?** In the house
  recipe, follow Río Claro, open the drop and press "Temperature". It moves from 12:44 to 12:12 with
  no message, and the batch's stall is no longer reported.
- **Should steps that never fire be spread out on the timeline?** Three heat keyframes at 40% that
  all wait are drawn on the same spot, so only the last can be seen or dragged. The recipe lists all
  three.
- **Should a slider reach a value that was typed?** Type 5:00 as the drop's delay, and press the left
  arrow once on its slider. The delay becomes 3:59, since the slider stops at 4:00.
