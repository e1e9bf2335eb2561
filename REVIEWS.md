# Reviews

Nothing below is still open. The ticket "Milk in the batter, and four faults in using the page" had both bugs mended, along with the batter, Enter in an empty food box and the full menu's names. It settled the other questions as README.md has them.

## 2027-01-08, of 83470c8

**I found no bug.** I tried the built page in Chromium, by mouse, keys and emulated touch.

- All eighty restaurants, each at a drawn sitting with six drawn diners, against a model of my own that reads the page's full menu and takes the ingredient table as given. All 1,528 choices and 708 ticks agreed, as did the totals at the 19 places that qualified.
- Twelve diners with odd names, each with an extra, through a reload and the copied plan. A change of day took under 0.1 s.
- Double clicks on dishes, boxes, links, Save, Close and each ×. Quick keys, pasted text and composed text in the food box.
- Back, Forward, links, "Now" in three time zones, Undo with a restaurant open, changes from a second tab, a full storage, and saved data that's cut short.

### For the owner to decide

README.md names each of these gaps, and each could hurt someone. The worst is first.

1. **The table of ingredients can miss a usual allergen.** Ana can't have dairy. At Fox & Ferry on Sunday at 1 pm, she's offered Sunday roast with no swap. Its "batter" counts as flour and egg, but with a roast that's Yorkshire pudding, which has milk. The kitchen offers "no batter". Likewise, tomato sauce has no onion or olive oil, so Theo, who can't have onion, is offered it. Should those count?
2. **Some foods that the menus list can't be avoided by name,** such as oats, barley and rye, and the page may add one itself. Ana can't have dairy or oats. The box doesn't know "oats", so she turns on "Avoids something else", as it suggests. At Early Doors on Sunday at 9 am, she's offered Buckwheat porridge with "oat milk instead of milk". The swap is named. Should oats be a food?
3. **An extra or a pick can leave the order with no notice.** Ana eats anything, picks Nonna Pia's Margherita pizza and ticks vegan cheese. Add a dislike of coconut: the box is gone, and she's billed $15.00 for the pizza with mozzarella. Nothing says why. The ticket asks for a box for each of the kitchen's other swaps. A pick that isn't served at a new time gives way as quietly. Should the page say what's waiting?
4. **A rename in another tab can split a diner's allergies.** Open Sam's form, and tick sesame. In a second tab, rename him Samuel, add peanuts and save. Now save the first form. The party has both Samuel (wheat, peanuts) and Sam (wheat, sesame), so neither has all three, and both are billed. Should Save warn?
5. **Picks follow a rename only in the tab that made it,** though the ticket doesn't say so. Pick Porcini risotto with "no aged cheese" for Sam at Nonna Pia ($45.35), and rename him in a second tab. The first tab goes back to carbonara ($44.80). Also, a new diner who takes the name of one who left gets their paid extras. Should picks go by the person?
6. **Someone who only eats favorites misses dishes that a swap would make one.** Ana only eats rice, and has four choices at The Tiffin Carrier on Friday at 7 pm. If she also dislikes egg she has seven, since naan is then swapped for rice. README.md called it proved that no taste adds a dish, which says more than the claim does, so I'm correcting it. Should she get those three anyway?

## 2027-01-08, of faed9fd

**I found two bugs, both on a phone's screen.** I tried the built page in Chromium, where the review above didn't look. Touch was emulated, and I had no real phone or screen reader. These held:

- For the example party, at all 336 half hours of the week, the chart's number, the heading, the cards and the ruled-out list agreed. So did each "Try" button with the nearest time at which its place had a card.
- All 595 settings of the three filters on Friday at 7 pm, against the unfiltered cards.
- Sorting the full menu, and changing the party in another tab while it's open. A tab that was frozen, or brought back by Back, got the allergies that were added meanwhile.
- Escape and Tab in a food box, Forward over an open form, swipes over the form, and twelve diners at 320 px in dark mode and on a phone that's on its side.

### Bugs

Both start from a first visit, on a touch screen of 390 × 844.

1. **Scrolling past the chart changes the time of the outing.**
   - Input: scroll until the chart shows. Put a finger on it, 60 px from the screen's left edge, and swipe straight up to reach the results. (I sent touchStart, touchMove and touchEnd by `Input.dispatchTouchEvent`, with x fixed.)
   - Right answer: the page scrolls, and it's still Friday at 7 pm, with 63 places and The Tiffin Carrier first. The time is picked by a press or a drag along the chart, and this was neither. A swipe that starts just under the chart does leave it alone.
   - What it did: the page scrolled, and the time became Friday at 7 am, with 2 places and The Night Heron first. That outlasts a reload. From the middle it became 5 pm (28 places), and from the right, 2:30 am (9). The chart spans the panel between the party and the results, so anyone may do this, and a long swipe takes the heading with the new time off the screen.
2. **After a diner is removed, the notice covers Save, and a tap there can undo the removal.**
   - Input: remove Sam, tap "Add a diner", type "Ana" and tap the middle of Save, all within ten seconds. That's how one would replace the example party.
   - Right answer: Save is in sight, and the party becomes Maya, Theo and Ana. README.md says that the form "keeps Save in sight at any height", and excepts only a list of suggestions.
   - What it did: "Sam has left the table" hid the words on both Cancel and Save, with Undo over Save. The tap brought Sam back, behind the form, and didn't save Ana. The notice also covers the middle of Save at 360 × 740 and 412 × 915, but not at 1280 × 800.

### For the owner to decide

These are besides the six above.

1. **Enter in an empty food box can add a food that nobody named.** In Sam's form, type "celery" and press Enter. Erase it, as the message says, and press Enter again to save. The whole list is open by then, so that adds gluten, and one more Enter saves him with "No wheat or gluten". A click in the empty Dislikes box and Enter likewise adds wheat. The new food does show. Should Enter pick only after something is typed, or an arrow is pressed?
2. **With six diners or more, the full menu's last verdicts can't be seen beside their dishes.** At 1280 × 800, open Nonna Pia's full menu and scroll right to the last diner. The dishes' names have scrolled away, so it's easy to read "Yes" from the wrong row. Should that column stay put?
