# A Table for All Diets

A restaurant finder that reads eighty made-up menus dish by dish, and keeps the places where everyone in your party has a real choice at that hour. It's a web page with no server, written in Stet. Stet's pages are experimental, and this one has only been tried in Chromium.

Recipes vary, so an allergy should still be told to the kitchen.

    stet run --watch    # serves it at http://127.0.0.1:8080
    stet prove
    stet test           # needs Node 22.15 or later, and Chromium
    stet release        # writes the site to site/dist

## Using it

1. **Say who's coming.** Each diner has a diet, any foods that they can't have and any tastes, and may be a child. For a food that the page doesn't know, turn on "Avoids something else". That rules out dishes with unlisted ingredients, and nothing more, so their description and the copied plan say to ask the kitchen. The first visit has an example party to change.
2. **Pick a day and a time,** or drag along the chart, which shows how many places work at each half hour. On a touch screen, a tap on the chart or a drag along it picks a time. A swipe up or down only scrolls, and a touch that scrolls leaves the day and time as they were.
3. **Read the ranking.** The number on each plate is how many mains that person could order. Below it, each place that's ruled out says why, and offers the nearest time that day at which it would work, if there is one.
4. **Open a restaurant** to pick dishes, tick extras and see the bill, read the whole menu with a verdict for each diner, compare its other sittings, or copy the plan for your friends. Its link carries the day and time, as in `?place=nonna-pia&day=tuesday&time=1230`, and sets them in the tab that opens it. A link with no time, or a bad one, keeps the tab's own. While the restaurant is open, the address follows the time.

## Tastes

- **Dislikes.** A disliked food is swapped out or rules the dish out, and no substitute may bring it. But it passes in any broth, dashi, gravy, fish sauce, oyster sauce, soy sauce, tamari and mild spices, and disliked olives count only in olives themselves. **So an allergy never belongs under Dislikes alone.** A food may be on both lists, and is then kept strictly. Changing one list never changes the other.
- **Favorites** are pizza (dough or a gluten-free base), pasta (wheat, egg or gluten-free), noodles (egg, rice or wheat), burgers (a beef or bean patty), fries, chicken and rice (just that ingredient). An order is a favorite if its plate has the thing after its swaps, and is marked on the cards and among the choices. The page doesn't make or change a swap to get one.
- **"Only eats these"** leaves just a diner's favorites as their choices, everywhere. With no favorite ticked, it does nothing.
- A dislike is a restriction, and so is that switch while it does something, so each rules out dishes with unlisted ingredients. Favorites alone aren't one.
- **The likely order.** A diner's choices are narrowed to their favorites, if there are any, and then to kids' mains, if there are any. It's the middle-priced one of what's left, or the dearer of two in the middle.
- The full menu says "Dislikes onion" in place of "Has onion" when every ingredient in the way is only disliked, and "Not a favorite" when nothing else is in the way.
- Tastes are saved, and merged between tabs, like the rest of a diner. A party that was saved before there were tastes opens with none, and its foods stay strict.

## Extras

Under each diner's selected dish, "What to order" has a tick box for each of the kitchen's other swaps, worded and ordered as under "On request". A ticked one is an extra, which doesn't have to be needed or be the cheapest. A swap that the page already makes has no box.

- **No extra gets round a diner's needs.** A swap has no box if it brings something that they can't have or that their diet rules out, or a dislike that doesn't pass. Nor has one that would leave someone who only eats their favorites without one. The full menu still lists those swaps.
- An ingredient gets one swap. Ticking another for it takes the place of the first, even of one that the page made. Unticking brings the page's own back.
- The selected line, the bill and the copied plan name every swap that's made, in the order of the dish's ingredients, and include its surcharge. The line keeps its place in the list, and is marked as a favorite by what's now on the plate.
- Ticking a box also picks that dish. Extras are kept with the pick, so they last through a reload or a change of time or party, and follow a rename. Picking another dish clears them, and picking the same one again doesn't.
- While the likely dish stands in for a pick, it has no extras, and they come back with the pick. An extra that no longer suits its diner waits in the same way.
- An extra changes only that diner's order at that restaurant, and never the other choices, the full menu, anyone's number of choices, the cards or the ranking.

## Typing a food

The form has two food boxes, "Everything they can't have" and "Dislikes". Each has its own list, and both keep these rules.

- A food is found by its name, or by an everyday word for it such as "milk" or "shrimp", singular or plural. Capitals and outer spaces don't matter, and the start of a word will do, as in "mush" or "greens". The middle of one won't, so "tea" doesn't find steak. A suggestion shows the food's own name, so "chicken" offers poultry, and means all of it.
- A food that's named in full is suggested first, and Enter adds it. Next come foods that have the text in their own name, and then the rest. "Nut" and "nuts" name both peanuts and tree nuts, and each can still be picked alone.
- If all that a word names is on the list, the box says "Already on the list.", Enter only clears it, and Save works. Part of a word isn't enough for that, since "ste" may not mean steak, so the box asks for it to be finished or cleared.
- In a blank box, Enter does what Save does and adds nothing, whether or not the list is showing. The exception is straight after Up or Down has moved to a suggestion, when Enter adds that one. Until then no suggestion is lit, though a screen reader may name the first, and the first Down stops there. A click on a suggestion always adds it.
- Backspace in the box only erases text. A food comes off by its checkbox or its ×, which the Left key reaches.
- **No list knows every word.** The box knows those in site/src/rules/food_search.stet. When nothing matches, it says so and suggests the kind of food or "Avoids something else". Save is refused until the word is changed or cleared, even with that switch on, and the form scrolls to the reason. "Yogurt" has to be entered as dairy, and a food that's of none of the page's kinds, such as celery, needs the switch.

## The rules it keeps

The rules below are proved, for any menus, party and time. The claims are in site/src/rules.

**The proofs trust the page's own lists:** the menus, the foods in each ingredient, the ingredients that count as each favorite and the foods that a word names. If a list leaves a food out, no proof notices. Nor does any cover what the page passes to a rule, or draws from its answer. All of that is only tested.

### Proved: which places qualify

- **A restaurant qualifies exactly when every diner has a main that they can eat, and that's being served at that time.** That covers dishes kept for certain meals or days, and sittings that run past midnight, including Sunday's into Monday. Nothing qualifies for an empty party.
- **Places are ranked by the diner with the fewest choices,** then by the next fewest and so on, and then by the lower likely bill.
- **The time that a ruled-out place offers is the nearest that day at which it qualifies,** or the earlier of two. There's none only if no time would do.
- **The filters keep a place** exactly when it fits the cuisine, the district and the budget.
- **A link's day and time read back as the ones that it was made for,** and no other text reads as a time.

### Proved: what a diner is offered

A diner "won't eat" a food that they can't have, one that their diet rules out, or a dislike that doesn't pass.

- **Each diet rules out just its foods.** That's meat and poultry for a pescatarian, fish and shellfish too for a vegetarian, and dairy, egg and honey too for a vegan. Anything that has wheat has gluten.
- **A diner has one choice for each main that they could have,** with none added or left off. If they only eat their favorites, just those count.
- **A dish with unlisted ingredients never counts for someone with a restriction.** That includes someone who only avoids something else, only has a dislike or only eats their favorites.
- **Every swap that's relied on is in the order.** With those made, the plate has nothing that the diner won't eat, even in a substitute. Each swap that the page makes is needed, and is the cheapest that would do.
- **Someone who can't have dairy, or is vegan, is never offered or billed a plate that has "batter" on it,** even by a swap, a kept pick or an extra.
- **The ingredients that a dish is refused for** are just those that the diner won't eat and that no swap gets round.
- **Every ingredient but sugar and teff injera can be kept off a plate, though not always by its own name.** Oat milk and barley count only as gluten, and rye bread as wheat and gluten, so there's no way to avoid just oats, barley or rye.

### Proved: tastes

- **No taste ever gets a diner a food that they can't have, or that their diet rules out.** Nor do tastes get them a dish that they couldn't order with no tastes at all. A dislike can still add choices for someone who only eats their favorites, as when it has naan swapped for rice.
- **A dislike passes in just the ingredients that are listed under Tastes,** and a food that's on both lists passes in none.
- **An order is a favorite** exactly when its plate, after its swaps, has an ingredient that counts as one of that diner's.
- **Someone who only eats their favorites is never offered or billed anything else,** even by a kept pick or an extra. The page doesn't make or change a swap to get them one.
- **Without "Only eats these", favorites never change anyone's choices, what each costs or which places qualify.** They do change the likely bill, and so can change the order of tied places, and which fit a budget.

### Proved: picks, extras and the bill

- **Surcharges are included exactly.** An order costs its menu price plus each of its surcharges, once, in whole cents. A bill is the sum of its orders.
- **Every swap on an order is one that the kitchen offers for that dish, and no ingredient has two.** They come in the order of the dish's ingredients. That goes for extras too.
- **At a place that qualifies, the bill has one order for each diner.** It's the dish that they picked, with its extras, while that's one of their choices. Otherwise it's their likely order, chosen as Tastes says, with no extras.
- **No pick or extra, however old, gets a diner a dish that isn't served then, or anything that they won't eat.** The dish has the swaps that they need now. One of those gives way only to an extra for the same ingredient.
- **A swap has a box exactly when the kitchen offers it, the page doesn't already make it and the diner would eat what it brings.** The last box that's ticked for an ingredient is the swap that's made. For someone who only eats their favorites, it's proved that their boxes are offered and safe, and only tested that none is missing and that their ticks take effect.
- **A pick or a tick changes just that diner's order at that restaurant.** A tick picks its dish, and another dish starts with no extras.
- **A rename gives the new name that diner's picks and extras,** and leaves everyone else's alone. That's only in the tab where the rename is made.

### Proved: the party and its form

- **A change to the party touches only that diner.** It's refused just for a blank name, a name that's taken or a thirteenth diner, and then changes nothing.
- **Saving a diner applies just what was changed in their form.** What another tab changed meanwhile is kept, unless the form changed that too. No list of foods or favorites changes another, and nobody loses a food that wasn't taken off in that form.
- **If another tab has renamed or removed that diner, nothing is merged.** Save seats the form's diner as someone new, without any food that the other tab added.
- **If what's typed in a food box names foods in full, and one isn't on the list yet, the first suggestion is just those foods.** No other food ever comes first for such a word.
- **Save's check of a food box** passes just when the box is blank, or names only foods that are on the list already.

### Only tested

- Which foods are in each ingredient. Every row is compared with a second list, by food (site/src/rules/sources.tests), and with the ingredient's own name. So a change has to be made in both. Most broths, sauces and the like are also compared with what goes into them (components.tests, beside it). All three are kept by hand, and haven't been checked against an outside source, so a food that they all leave out would be missed.
- Which ingredients count as each favorite, that the page marks favorites, and the full menu's words, including "Dislikes" and "Not a favorite". They're compared with the model, for drawn tastes.
- That each restaurant's dishes keep their recipes' ingredients and unlisted parts, and that its sittings don't overlap.
- Which names count as the same one, that the table seats twelve and that a day starts at 5 am. The claims share those with the code.
- Which foods a word names or matches, and that the form keeps the food box's three rules: a food's full word and Enter leaves it on the list, and adds no food that the word doesn't name; typing or picking a suggestion never takes a food off; and a typed food that isn't on the list is never dropped in silence. Page tests type every word into the first box, and try generated lists and keys. The Dislikes box is the same view, and gets a few words and drawn keys, which never change the other list.
- That a blank food box adds only a suggestion that was clicked, or just moved to with the arrows. Drawn clicks and keys are tried in both boxes (site/src/views/food_box.tests).
- That a touch that scrolls leaves the day and time alone. Drawn touches are tried in Chromium's emulated touch screen, and none on a real phone (site/src/views/when.tests).
- That no notice lies over a diner's form, for each kind of notice in five sizes of window (site/src/views/party_panel.tests).
- That a verdict in the full menu shows with both its names, and can be brought into full view. Nonna Pia's is scrolled at random, for six to twelve diners in four sizes of window (site/src/views/full_menu.tests).
- That the page names each substitution, with its surcharge. A page test orders every one that a diner in this town could need, and compares the choices, the receipt and the copied plan with a separate plain model (site/src/model.tests).
- That the page keeps picks between visits, and bills them for the present party and time. A test changes both between drawn visits, and compares each bill with the model (site/src/views/ordering.tests).
- That someone who only eats their favorites gets every box and extra that leaves them one. Drawn tastes and ticks are compared with the model, on every dish that has a swap (site/src/town/town.tests).
- That the page draws the boxes and the selected line, keeps extras, and leaves the other choices, the full menu, the cards and the ranking alone. The search is never given the picks. The ticket's cases, the keys, a phone's screen and drawn visits are in site/src/views/extras.tests.
- That a restaurant's address gets the chosen time, and that a fresh tab takes it from there (site/src/views/place_link.tests).
- All else that the page draws. Each of the eighty restaurants is opened for one seeded party and time, and its card or the reason it's ruled out, its picks, bill, full menu and sittings are compared with the model (site/src/tour.tests). So is the search, order by order, for generated parties and times. The forms, saving and the rest have cases worked out by hand.

### Checked as the page runs

- A saved party is checked as it's read. If it has an unknown food or favorite, a name that's repeated exactly or more than twelve diners, the page says so and shows the example.
- Sums of money are checked for overflow, and a few indexes and ranges for their bounds. A failure would stop that step with a panic, and not give a wrong answer. The proofs are about calls that return.

## Where the spec is silent

- For someone who can't have olives, olive oil counts, as do the sauces that are made from it. Being a child isn't a restriction. Shared fryers and other traces aren't modeled.
- "Herbs" count as basil and cilantro, and "mild spices" as ginger and mustard, since they could have them. Neither makes a dish unlisted.
- A food counts in whatever is usually made with it, such as ginger in kimchi, lemon in mayonnaise, seaweed in dashi and apple in katsu's curry sauce. Tomato sauce has no basil, and counts as neither onion nor olive oil.
- A menu doesn't say which batter it means, so "batter" counts as dairy in every dish, even tempura. Beer batter doesn't.
- Falafel and romesco count as wheat, naan as egg and meatballs as dairy, since many cooks use those. Hoisin has no chili, and aged cheese is vegetarian.
- A main from the kids' menu counts only for a child, who may also order from the rest. Starters and desserts never count.
- The likely bill has each diner's likely order. It has no tax, drinks or tip. The budget filter splits it evenly.
- A tie goes to the diner with the next fewest choices, and so on, and then to the lower bill.
- A day runs from 5 am to 5 am, so Friday at 1 am means Friday night, as the page says, and in a link too. Friday's special is served until Friday's last sitting ends.
- A kitchen serves at its opening minute, and not at its closing one. Times go in half hours, as all the town's hours do.
- A party has at most twelve diners, each with their own name, whatever its capitals or extra spaces. It's saved in the browser and shared between tabs, and each tab has its own time. Filters last until a reload.
- Picks are kept for each restaurant until the tab closes, and aren't in its link. While a pick isn't one of that diner's choices, the likely dish stands in. Cards, the ranking and the budget filter always use the likely bill.
- Picks go by the diner's name, and follow a rename that's made in the same tab. A newcomer who takes the name of someone who left gets their picks.
- An extra is kept with its surcharge, so it comes unticked if the kitchen changes that. Picks that were saved before there were extras open with none.
- When a pick or a tick changes the height of what's above it, the restaurant scrolls by as much, where it can, so that it stays under the finger.
- The full menu says "Not a favorite" of starters and desserts too. "Children only" and "Can't be sure" come before it. "Other needs" stays last in a description.
- A diner's form keeps Save in sight at any height, though an open list of suggestions can lie over it.
- No notice shows while a diner's form is open. Opening one ends the chance to undo a removal, and any other notice shows again when it closes, unless its time is up.
- When the page is in one column, as on a phone, it names the best place above the party. That's the first card, so it follows the filters.
- In a window that's over 768 px wide, the full menu is a table that scrolls by itself. The dishes' names and the diners' names stay in sight with their verdicts, and the prices scroll away. In a narrower one, each dish is a card.
- A bill that's too long for the window scrolls, and says above its total how many orders don't show in full.
- When a restaurant closes, the focus goes back to the link that opened it. If there's none, as after "Try 2:30 pm", it goes to the heading of the results, and the page doesn't scroll.
- If another tab removes or renames a diner while their form is open, Save seats them again, under the form's name.

## The code

- site/src/rules has the rules, with no vars or views. tastes.stet there has only claims, about what tastes must never do.
- site/src/town has the data: sixteen cuisines, each with five restaurants that draw their menus, prices and substitutions from its recipes by a fixed seed.
- site/src/plan.stet has the state, words.stet the wording, and views/ the views, each beside its styles.

The page uses Stet's look, data_table, dialog, tabs, toasts, MultiSelect, avatar and icons. It leaves out menus, since its selects have plain options, and tooltips, since every reason is written where a finger can reach it. The ranking and the opening hours don't use data_table: the first is a list of cards whose order is the answer, and the second is rows of buttons with no columns.
