# A Table for All Diets

This page finds a restaurant where everyone in your party has a real choice. You describe each diner and pick a time. It reads eighty made-up menus dish by dish, ranks the places that suit everyone, and shows what each person could order and what the bill would be.

**Recipes vary, so always tell the kitchen about an allergy,** and read [Allergies](#allergies) before you rely on the page for one.

## Run it and plan a dinner

The page has no server, and is written in Stet. Stet's pages are experimental, and this one has only been tried in Chromium. Run this in the project's folder, with Node 22.15 or later, and open http://127.0.0.1:8080.

    stet run --watch

1. The first visit has an example party. Maya is vegan, Sam can't have wheat, and Theo is a child who can't have six foods. On Friday at 7 pm, 63 places suit them all.
2. Press "Add a diner", type the name Ana and choose "Vegetarian". Type "nuts" under "Everything they can't have", press Enter, and press Save. She now reads "Vegetarian · No peanuts or tree nuts".
3. Press "Sat" to go on Saturday. The chart under the days shows how many places work at each half hour.
4. Read the ranking. Nonna Pia is second, with a likely bill of $59.80. The number on each plate is how many mains that person could order.
5. Open Nonna Pia. Pick Ortolana pizza for Ana, and tick "no basil (free)" under Maya's pizza. "Full menu" has a verdict on every dish for each diner, and "Other times" compares the sittings.
6. Under "What to order", press "Copy the plan". Your clipboard now has this:

```
Nonna Pia, Harborside: Saturday at 7 pm
Maya: Margherita pizza with vegan cheese instead of mozzarella (+$1.85), no basil (free), $16.85
Sam: Spaghetti carbonara with gluten-free pasta instead of wheat pasta (+$1.95), $19.95
Theo: Buttered pasta, $8.00
Ana: Ortolana pizza, $17.50
Total: $62.30
```

`stet prove` checks the proofs, and `stet test` runs the tests, which need Chromium. `stet release` writes the site to site/dist.

## What is proved, and what is only tested

**The page's reasoning is proved,** for any menus, party and time. That covers which places qualify and in what order, what each diner is offered, what it costs, and what a pick or a saved form changes. Each subject under [The rules](#the-rules) says just which of its rules are proved.

**The proofs trust the page's own lists.** Those are the menus, the foods in each ingredient, the ingredients that count as each favorite, and the foods that a word names. If a list leaves a food out, no proof notices. The proofs also share three things with the code: which names count as the same one, that the table seats twelve, and that a day starts at 5 am. They are about calls that return. Sums of money, and a few indexes and ranges, are checked as the page runs, and a failure would stop that step with a panic, and not give a wrong answer.

**All that the proofs trust is only tested, and so is the page itself:** what it passes to a rule, what it draws from the answer, and what it keeps between visits.

- The foods in each ingredient are compared with a second list (site/src/rules/sources.tests) and with the ingredient's name, so a change has to be made in both lists. Most broths and sauces are also compared with what goes into them (components.tests, beside it).
- Each restaurant's dishes are checked to keep their recipes' ingredients and unlisted parts, and its sittings not to overlap.
- A separate, plain model (site/src/model.tests) gives a second answer. The search, the favorites and the extras are compared with it for generated parties, times and ticks. So is all that the page says about each of the eighty restaurants, for one seeded party and time, and about every swap that a diner in this town could need. Picks and extras are compared over random visits.
- Every word for a food is typed into the first food box. The Dislikes box is the same view, and gets a few words. Both get random clicks and keys.
- Random touches are tried on Chromium's emulated touch screen, and none on a real phone. Each kind of notice is tried in five sizes of window. Nonna Pia's full menu is scrolled at random, for six to twelve diners in four sizes of window.
- The rest has cases that were worked out by hand.

## Allergies

- **An allergy never belongs under Dislikes alone,** since a dislike passes in broths, mild spices and some sauces.
- **The page can't look for a food that it doesn't know,** such as celery. Turn on "Avoids something else". That rules out dishes with unlisted ingredients, and nothing more, so the diner's description and the copied plan say to ask the kitchen.
- **There's no way to avoid just oats, barley or rye.** Oat milk and barley count only as gluten, and rye bread as wheat and gluten.
- **The lists of foods are kept by hand,** and haven't been checked against an outside source. A food that they all leave out would be missed.
- **Shared fryers and other traces aren't modeled.**

## The rules

A diner *won't eat* a food that they can't have, one that their diet rules out, or a dislike that doesn't pass. A *swap* is a substitution that a kitchen offers. A diner's *choices* are the mains that they could order at that time.

### Foods and diets

These are proved:

- A pescatarian's diet rules out just meat and poultry. A vegetarian's adds fish and shellfish, and a vegan's adds dairy, egg and honey. Anything that has wheat has gluten.
- Every ingredient but sugar and teff injera can be kept off a plate, though not always by its own name.
- A menu doesn't say which batter it means, so "batter" counts as dairy in every dish, even tempura. Someone who can't have dairy, or is vegan, is never offered or billed it, even by a swap, a kept pick or an extra.

These are only tested:

- A food counts in whatever is usually made with it, such as ginger in kimchi, lemon in mayonnaise, seaweed in dashi and apple in katsu's curry sauce. Olives count in olive oil, and in the sauces that are made from it.
- Falafel and romesco count as wheat, naan as egg and meatballs as dairy, since many cooks use those.
- "Herbs" count as basil and cilantro, and "mild spices" as ginger and mustard, since they could have them. Neither makes a dish unlisted.
- Beer batter has no dairy, hoisin has no chili, and aged cheese is vegetarian. Tomato sauce has no basil, onion or olive oil.

### Choices and swaps

These are all proved:

- A diner has one choice for each main that's being served and that they could have, with none added, and none left off unless they only eat their favorites. A kids' main counts only for a child, who may also order from the rest. Starters and desserts never count.
- A dish with unlisted ingredients never counts for someone with a restriction. A diet, a food that they can't have, "Avoids something else", a dislike and only eating favorites are each a restriction. Being a child isn't, and nor are favorites alone.
- Every swap that's relied on is in the order. With those made, the plate has nothing that the diner won't eat, even in a substitute. Each swap that the page makes is needed, and is the cheapest that would do.
- Every swap on an order, even an extra, is one that the kitchen offers for that dish. No ingredient has two, and they come in the order of the dish's ingredients.
- The ingredients that rule a dish out are just those that the diner won't eat and that no swap gets round.

### Dislikes and favorites

These are proved:

- A disliked food is swapped out or rules the dish out. But it passes in any broth, dashi, gravy, fish sauce, oyster sauce, soy sauce, tamari and mild spices, and disliked olives count only in olives themselves. A food that's on both of a diner's lists passes in nothing.
- No taste ever gets a diner a food that they can't have or that their diet rules out, or a dish that they couldn't order with no tastes at all.
- An order is a favorite exactly when its plate, after its swaps, has an ingredient that counts as one of that diner's. The page never makes or changes a swap to get one.
- "Only eats these" leaves just a diner's favorites as their choices, and they're never billed anything else, even by a kept pick or an extra. With no favorite ticked, it does nothing. A dislike can add to their choices, as when it has naan swapped for rice.
- Without that switch, favorites never change anyone's choices, what each costs or which places qualify. They do change the likely bill, and so can change the order of tied places, and which fit a budget.

These are only tested:

- The favorites are pizza (dough or a gluten-free base), pasta (wheat, egg or gluten-free), noodles (egg, rice or wheat), burgers (a beef or bean patty), fries, chicken and rice. Each of the last three is just that ingredient.
- A favorite is marked on the cards and among the choices.

### The day and time

These are proved:

- A kitchen serves at its opening minute, and not at its closing one. A sitting may run past midnight, even Sunday's into Monday.
- A dish may be kept for certain meals or days. Friday's special is served until Friday's last sitting ends.

These are only tested:

- A day runs from 5 am to 5 am, so Friday at 1 am means Friday night, on the page and in a link. Times go in half hours, as all the town's hours do. Each tab has its own time.
- Dragging along the chart picks a time, and so does a tap. A swipe up or down only scrolls, and a touch that scrolls leaves the day and time as they were.

A touch on the chart that only stops a coasting scroll is untried, and may pick a time.

### The ranking

These are proved:

- A restaurant qualifies exactly when every diner has a choice there. Nothing qualifies for an empty party.
- Places are ranked by the diner with the fewest choices, then by the next fewest and so on, and then by the lower likely bill.
- The likely bill has each diner's likely order. Their choices are narrowed to favorites, if there are any, and then to kids' mains, if there are any. The likely order is the middle-priced one of what's left, or the dearer of two in the middle.
- The filters keep a place exactly when it fits the cuisine, the district and the budget, which splits the likely bill evenly.
- A ruled-out place offers the nearest time that day at which it qualifies, or the earlier of two. It offers none only if no time would do.

These are only tested:

- The ruled-out places come below the ranking, and each says why.
- Filters last until a reload.
- When the page is in one column, as on a phone, it names the best place above the party. That's the first card, so it follows the filters.

### Picks, extras and the bill

A *pick* is the dish that's chosen for a diner at one restaurant. An *extra* is a swap that's ticked under it, and doesn't have to be needed or be the cheapest.

These are proved:

- At a place that qualifies, the bill has one order for each diner. It's their pick, with its extras, while that dish is one of their choices. Otherwise their likely order stands in, with no extras.
- An order costs its menu price plus each of its surcharges, once, in whole cents. A bill is the sum of its orders, with no tax, drinks or tip.
- No pick or extra, however old, gets a diner a dish that isn't served then, or anything that they won't eat. The dish has the swaps that they need now, and one of those gives way only to an extra for the same ingredient.
- A swap has a tick box exactly when the kitchen offers it, the page doesn't already make it and the diner would eat what it brings. The last box that's ticked for an ingredient is the swap that's made. For someone who only eats their favorites, it's only proved that each box is offered and safe.
- A pick or a tick changes just that diner's order at that restaurant. A tick also picks its dish. Picking another dish clears the extras, and picking the same one again doesn't.
- A rename gives the new name that diner's picks and extras, and leaves everyone else's alone. That's only in the tab where the rename is made.

These are only tested:

- Picks and extras last until the tab closes, through a reload or a change of time or party. One that doesn't suit for now waits, and comes back when it does.
- Picks go by the diner's name, so a newcomer who takes the name of someone who left gets theirs.
- An extra is kept with its surcharge, so it comes unticked if the kitchen changes that. Picks that were saved before there were extras open with none.
- Picks and extras never change the other choices, anyone's number of choices, the full menu, the cards, the ranking or what fits a budget. The search is never given them.
- Someone who only eats their favorites has no box that would leave them without one. They have every other box, and their ticks take effect.
- The boxes are under each diner's selected dish, worded and ordered as under "On request" in the full menu, which also lists the swaps that have no box. Unticking one brings back any swap of the page's that it replaced.
- The choices, the bill and the copied plan name every swap that's made, with its surcharge. The selected dish keeps its position in the list, and is marked as a favorite by what's now on the plate.
- When a pick or a tick changes the height of what's above it, the restaurant scrolls by as much, where it can, so that it stays under the finger.
- A bill that's too long for the window scrolls, and says above its total how many orders don't show in full.

### A restaurant's link and full menu

It's proved that a link's day and time read back as the ones that it was made for, and that no other text reads as a time. The rest is only tested:

- A link such as `?place=nonna-pia&day=tuesday&time=1230` sets the day and time in the tab that opens it, and carries no picks. A link with no time, or a bad one, keeps the tab's own. While the restaurant is open, the address follows the time.
- When a restaurant closes, the focus goes back to the link that opened it. If there's none, as after "Try 2:30 pm", it goes to the heading of the results, and the page doesn't scroll.
- The full menu says "Dislikes onion" in place of "Has onion" when every ingredient in the way is only disliked. For someone who only eats their favorites, it says "Not a favorite" when nothing else is in the way, even of a starter or a dessert. "Children only" and "Can't be sure" come before that.
- In a window that's over 768 px wide, the full menu is a table that scrolls by itself. The dishes' and diners' names stay in sight with their verdicts, any verdict can be brought into full view, and the prices scroll away. In a narrower window, each dish is a card.

### The party and its form

Each diner has a name, a diet, any foods that they can't have and any tastes, and may be a child.

These are proved:

- A change to the party touches only that diner. It's refused just for a blank name, a name that's taken or a thirteenth diner, and then changes nothing.
- Saving a diner applies just what was changed in their form. What another tab changed meanwhile is kept, unless the form changed that too. No list of foods or favorites changes another, and nobody loses a food that wasn't taken off in that form.
- If another tab has renamed or removed that diner, nothing is merged. Save adds the form's diner as someone new, under the form's name, and without any food that the other tab added.

These are only tested:

- Two names are the same whatever their capitals or extra spaces.
- The party is saved in the browser, and shared between tabs. One that was saved before there were tastes opens with none, and its foods stay strict.
- A saved party is checked each time that it's read. If it has an unknown food or favorite, a name that's repeated exactly or more than twelve diners, the page says so and shows the example.
- "Other needs" comes last in a diner's description.
- The form keeps Save in sight at any height, though an open list of suggestions can lie over it.
- No notice shows while a form is open. Opening one ends the chance to undo a removal, and any other notice shows again when it closes, unless its time is up.

### Typing a food

The form has two food boxes, "Everything they can't have" and "Dislikes". Each has its own list, and both keep these rules.

These are proved:

- If what's typed names foods in full, and one isn't on the list yet, the first suggestion is just those foods. No other food ever comes first for such a word.
- Save's check of a box passes just when the box is blank, or names only foods that are on the list already.

These are only tested:

- A food is found by its name, or by an everyday word for it such as "milk" or "shrimp", singular or plural. Capitals and outer spaces don't matter. The start of a word will do, as in "mush" or "greens", but the middle won't, so "tea" doesn't find steak.
- Among foods that match only in part, those with the text in their own name come first. A suggestion shows the food's own name, so "chicken" offers poultry, and means all of it. "Nut" and "nuts" name both peanuts and tree nuts, and each can still be picked alone.
- A food's full word and Enter leave it on the list, and add no food that the word doesn't name. If all that it names was there, the box says "Already on the list.", and Enter only clears it. Part of a word isn't enough for that, since "ste" may not mean steak, so the box asks for it to be finished or cleared.
- The box knows only the words in site/src/rules/food_search.stet, so "yogurt" has to be entered as dairy. When nothing matches, it says so, and suggests the kind of food or "Avoids something else".
- A typed food is never dropped in silence. If a box fails its check, Save is refused, even with that switch on, and the form scrolls to the reason.
- In a blank box, Enter does what Save does and adds nothing, whether or not the list is showing. The exception is straight after Up or Down has moved to a suggestion, when Enter adds that one. Until then no suggestion is lit, though a screen reader may name the first, and the first Down stops there. A click on a suggestion always adds it.
- Typing or picking never takes a food off, and Backspace only erases text. A food comes off by its checkbox or its ×, which the Left key reaches.

## The code

The code is in site/src.

- rules/ has the rules and their claims, with no vars or views. safety.stet and tastes.stet there have only claims, about what must never happen.
- town/ has the data. Each of its sixteen cuisines has five restaurants, which draw their menus, prices and swaps from its recipes by a fixed seed.
- plan.stet has the state, words.stet has the wording, and views/ has the views, each beside its styles and tests.
- steps.tests has the steps that page tests share, so read it first. app.tests runs the example above.
- Some things are written twice on purpose, so that a slip in one copy shows against the other. Keep model.tests, the wording in readback.tests, the lists in sources.tests, components.tests and spellings.tests, and every spec function apart from the code that they check.

The page uses Stet's look, data_table, dialog, tabs, toasts, MultiSelect, avatar and icons. It leaves out menus, since its selects have plain options, and tooltips, since every reason is written where a finger can reach it. The ranking and the opening hours don't use data_table: the first is a list of cards whose order is the answer, and the second is rows of buttons with no columns.
