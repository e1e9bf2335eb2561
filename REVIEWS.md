# Reviews

## 2027-01-08, of 83470c8

**I found no bug.** I tried the built page in Chromium, by mouse, keys and emulated touch.

- All eighty restaurants, each at a drawn sitting with six drawn diners, against a model of my own that reads the page's full menu and takes the ingredient table as given. All 1,528 choices and 708 ticks agreed, as did the totals at the 19 places that qualified.
- Twelve diners with odd names, each with an extra, through a reload and the copied plan. A change of day took under 0.1 s.
- Double clicks on dishes, boxes, links, Save, Close and each ×. Quick keys, pasted text and composed text in the food box.
- Back, Forward, links, "Now" in three time zones, Undo with a restaurant open, changes from a second tab, a full storage, and saved data that's cut short.

### For the owner to decide

README.md names each of these gaps, and each could hurt someone. The worst is first.

1. **The table of ingredients can miss a usual allergen.** Ana can't have dairy. At Fox & Ferry on Sunday at 1 pm, she's offered Sunday roast with no swap. Its "batter" counts as flour and egg, but with a roast that's Yorkshire pudding, which has milk. The kitchen offers "no batter". Likewise, tomato sauce has no onion or olive oil, so Theo, who can't have onion, is offered it. Should those count?
2. **Some foods that the menus list can't be avoided by name,** such as oats, barley and rye, and the page may add one itself. Ana can't have dairy or oats. The box doesn't know "oats", so she turns on "Avoids something else", as it suggests. At Early Doors on Sunday at 9 am, she's offered Buckwheat porridge with "oat milk instead of milk". The swap is named. Should oats be a food?
3. **An extra or a pick can leave the order with no notice.** Ana eats anything, picks Nonna Pia's Margherita pizza and ticks vegan cheese. Add a dislike of coconut: the box is gone, and she's billed $15.00 for the pizza with mozzarella. Nothing says why. The ticket asks for a box for each of the kitchen's other swaps. A pick that isn't served at a new time gives way as quietly. Should the page say what's waiting?
4. **A rename in another tab can split a diner's allergies.** Open Sam's form, and tick sesame. In a second tab, rename him Samuel, add peanuts and save. Now save the first form. The party has both Samuel (wheat, peanuts) and Sam (wheat, sesame), so neither has all three, and both are billed. Should Save warn?
5. **Picks follow a rename only in the tab that made it,** though the ticket doesn't say so. Pick Porcini risotto with "no aged cheese" for Sam at Nonna Pia ($45.35), and rename him in a second tab. The first tab goes back to carbonara ($44.80). Also, a new diner who takes the name of one who left gets their paid extras. Should picks go by the person?
6. **Someone who only eats favorites misses dishes that a swap would make one.** Ana only eats rice, and has four choices at The Tiffin Carrier on Friday at 7 pm. If she also dislikes egg she has seven, since naan is then swapped for rice. README.md called it proved that no taste adds a dish, which says more than the claim does, so I'm correcting it. Should she get those three anyway?
