# Reviews

## 2027-01-09, at 56c5d20

In Chromium, I tried double clicks and repeated keys on the sons' dialogs in several window sizes,
two fingers, clicks around a leaf, two tabs, full storage, 80 random steps, and a whole brood with
80 random calls. On the rules, I played 1,075 broods: every kind of father under every filter, with
random leaves, fed or not, and called or not. All of them ended, the longest in 391 seconds, and no
proved rule was seen to fail. I didn't try a real phone or another browser.

### Bugs

Both are small.

1. **The advice says that his raft keeps breaking when he hasn't blown a bubble.**
   - Input: open a new tank, add a lily pad and set the filter to Off. From the start, click the
     water every two seconds for 22 seconds, at 850, 300 and 50, 300 in turn (millimeters from the
     left glass, and down from the surface). The raft has 0 bubbles throughout.
   - Right: a line that's true. Nothing has broken. He has only been led about, which the ticket
     allows as often as the keeper likes, and he'll build once he's left alone.
   - Seen: "His raft keeps breaking. Try a leaf, or less current." There's a leaf over his site
     already, and no current. A bare tank on Gentle says the same.
2. **Eggs from the old line can outlive "Start a new line", and become the new line's first brood.**
   - Input: a line whose father is again called Ember, with large bubbles in one tight mound in the
     middle. That was so at generation 8 in 20 of 2,000 lines with sons chosen at random. Open it in
     two tabs. In the second, add a lily pad, bring in the female and wait five seconds. In the
     first, click "Start a new line" and "Start again". Let the second run.
   - Right: the second tab gets an empty nest, as it does with any other father, and the logbook
     stays empty. The question said that every father and any eggs in the tank would be forgotten.
   - Seen: the second tab changes from generation 8 to generation 1, but keeps its six eggs and the
     brood goes on. The new logbook gets "Ember generation 1, entry 1, 7 of 30 hatched", and the
     first tab offers "Meet his sons" for a father who has raised none.

### For the owner to decide

- **Should a second Enter choose a son?** Press Enter twice on "Meet his sons", after 25 have
  hatched. Saffron takes over at once, and his two brothers are gone for good, unseen. A double
  click and a held Enter are both harmless, as is Enter twice on "Let Ember try again".
- **Should the lesson mention calls?** Ember, on Steady with a lily pad and an almond leaf at
  490 mm and fed when hungry, hatched 16. Called away every second until the tank was 50 seconds
  old, he hatched none, and the lesson was "Missed catches cost 30 eggs. Shelter his raft, and bring
  her in while it's young." It was sheltered, and she came at the first chance. This follows from
  the rule that calls aren't put in the logbook.
- **Should a tap on a sheltered raft call him?** Clicks 20, 35 and 46 mm below a lily pad do
  nothing, and one at 50 mm calls him. README.md says so, but the pad is drawn only 15 mm deep, and
  the rest is where the raft sits and where a keeper may most want him.
- **Should an entry that couldn't be saved be tried again?** End a brood while storage is full, free
  the storage, choose a son, add a leaf and reload. The son and the leaves are kept, but the entry
  is gone. The page did say "Your changes couldn't be saved on this device."
- **Is a finger that rests on the water a call while another drags a leaf?** It is now, when it
  lifts, though README.md says that a pinch isn't. With the other finger on the water or above it,
  there's no call.
