# Reviews

## 2027-01-09, at 56c5d20

In Chromium, I tried double clicks and repeated keys on the sons' dialogs in several window sizes,
two fingers, clicks around a leaf, two tabs, full storage, 80 random steps, and a whole brood with
80 random calls. On the rules, I played 1,075 broods: every kind of father under every filter, with
random leaves, fed or not, and called or not. All of them ended, the longest in 391 seconds, and no
proved rule was seen to fail. I didn't try a real phone or another browser.

### Bugs

Both are small.

1. **The advice says that his raft keeps breaking when he hasn't blown a bubble.**
   - Input: open a new tank, add a lily pad and set the filter to Off. From the start, click the
     water every two seconds for 22 seconds, at 850, 300 and 50, 300 in turn (millimeters from the
     left glass, and down from the surface). The raft has 0 bubbles throughout.
   - Right: a line that's true. Nothing has broken. He has only been led about, which the ticket
     allows as often as the keeper likes, and he'll build once he's left alone.
   - Seen: "His raft keeps breaking. Try a leaf, or less current." There's a leaf over his site
     already, and no current. A bare tank on Gentle says the same.
2. **Eggs from the old line can outlive "Start a new line", and become the new line's first brood.**
   - Input: a line whose father is again called Ember, with large bubbles in one tight mound in the
     middle. That was so at generation 8 in 20 of 2,000 lines with sons chosen at random. Open it in
     two tabs. In the second, add a lily pad, bring in the female and wait five seconds. In the
     first, click "Start a new line" and "Start again". Let the second run.
   - Right: the second tab gets an empty nest, as it does with any other father, and the logbook
     stays empty. The question said that every father and any eggs in the tank would be forgotten.
   - Seen: the second tab changes from generation 8 to generation 1, but keeps its six eggs and the
     brood goes on. The new logbook gets "Ember generation 1, entry 1, 7 of 30 hatched", and the
     first tab offers "Meet his sons" for a father who has raised none.

### For the owner to decide

- **Should a second Enter choose a son?** Press Enter twice on "Meet his sons", after 25 have
  hatched. Saffron takes over at once, and his two brothers are gone for good, unseen. A double
  click and a held Enter are both harmless, as is Enter twice on "Let Ember try again".
- **Should the lesson mention calls?** Ember, on Steady with a lily pad and an almond leaf at
  490 mm and fed when hungry, hatched 16. Called away every second until the tank was 50 seconds
  old, he hatched none, and the lesson was "Missed catches cost 30 eggs. Shelter his raft, and bring
  her in while it's young." It was sheltered, and she came at the first chance. This follows from
  the rule that calls aren't put in the logbook.
- **Should a tap on a sheltered raft call him?** Clicks 20, 35 and 46 mm below a lily pad do
  nothing, and one at 50 mm calls him. README.md says so, but the pad is drawn only 15 mm deep, and
  the rest is where the raft sits and where a keeper may most want him.
- **Should an entry that couldn't be saved be tried again?** End a brood while storage is full, free
  the storage, choose a son, add a leaf and reload. The son and the leaves are kept, but the entry
  is gone. The page did say "Your changes couldn't be saved on this device."
- **Is a finger that rests on the water a call while another drags a leaf?** It is now, when it
  lifts, though README.md says that a pinch isn't. With the other finger on the water or above it,
  there's no call.

## 2027-01-09, a second review, at fef4500

The code hasn't changed since the review above, so its bugs and questions stand. I looked elsewhere.

In Chromium, on the built site, I tried Back and Forward, a frozen tab, blocked storage, saves cut
short, sorting the fathers, a line of 500, and emulated touch: flicks, short swipes, wide fingertips
and double taps on the three dialogs in ten window sizes. I played 25 generations with a second
window open, changing leaves, filter and shelter and calling him at random. Every frame's egg counts
added up, and every entry matched its tank and stayed unchanged. On the rules, I ran 3,510 fed tanks
with leaves placed around the father's site. Every brood ended, and each of the 45 kinds of father
hatched at least 19 under some shelter. Six tanks never got half a raft in 15 minutes: fine twin
rafts near the filter, on Strong with no frogbit. No proved rule was seen to fail. I didn't try a
real phone or another browser.

### Bugs

There's one, and it's small.

1. **The touch that stops a scroll calls him, even away from falling eggs.**
   - Input: a touch screen 390 by 800, with six entries in the logbook. Bring in the female, and
     scroll 400 pixels down. While her first eggs are sinking, flick back toward the tank. As the
     page coasts, put a finger down to stop it, so that it lands on the water, and lift it.
   - Right: the page stops, and he goes on catching eggs. The ticket and README.md both say that a
     scroll isn't a call, and Chromium itself sends no click for that touch.
   - Seen: with six eggs sinking, his job changed from "Catch an egg" to "Come to the glass". He was
     called in all 13 tries. In two the page had all but stopped, and Chromium did send a click.
     A mouse can do it too: press on the water, turn the wheel to scroll 120 pixels, and let go.

### For the owner to decide

- **Should the lesson tell a keeper to do what they've just done?** This needs no calls. Put a lily
  pad and an almond leaf at 490 mm and frogbit at 370, on Steady. Feed Ember when he's hungry, and
  bring her in at the first chance. He hatches about 26, and in 28 of 30 broods the lesson ends
  "Shelter his raft, and bring her in while it's young." It was so in 336 of 450 broods over all 15
  kinds of father who build there. For huge bubbles in twin rafts, waiting for a full raft does
  better than that advice: 21 a brood against 16.
- **Should a save that can't be read be mentioned?** Cut five characters off the saved family, in
  generation 6 with six entries, and reload. The page opens in generation 1 and says nothing, with
  the old line's logbook and no "Start a new line" to empty it. A logbook that's cut short opens
  empty, also without a word. The tests expect a fresh start, but README.md doesn't give the rule.
- **Should choosing a son warn of eggs in another tab?** One tab had three fry and an egg still in
  the nest. Raising a son in a second emptied it without a question, and that brood got no entry.
  README.md says so, but "Start a new line" does warn of eggs.
- **Should the advice say "Turn the filter up" when it's on Strong?** Leave it Off until the water
  is 0% fresh, choose Strong and give him his first pinch. For 29 seconds the line reads "The water
  is stale. Turn the filter up, or feed him less." His belly is empty at the start, and the only
  cure is to wait.
- **Should README.md say that Back can bring the eggs back, and the question may then not come?**
  Leave during a brood, agree, and press Back. The brood goes on, though README.md says that it
  starts again. Reload before clicking anything, and the eggs go with no question. That's Chromium's
  doing, since a bare page that asks before it's left behaves the same.
- **Should a leaf leave Alt and Left to the browser?** The water does, but on a leaf they move it
  10 mm, and that's saved.
