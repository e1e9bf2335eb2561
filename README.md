# A Table for All Diets

A restaurant finder that reads eighty made-up menus dish by dish, and keeps the places where everyone in your party has a real choice at that hour. It's a web page with no server, written in Stet. Stet's pages are experimental, and this one has only been tried in Chromium.

    stet run --watch    # serves it at http://127.0.0.1:8080
    stet prove
    stet test           # needs Node 22.15 or later, and Chromium
    stet release        # writes the site to site/dist

## Using it

1. **Say who's coming.** Each diner has a diet and any foods that they avoid, and may be a child. The first visit has an example party to change.
2. **Pick a day and a time,** or drag along the chart, which shows how many places work at each half hour.
3. **Read the ranking.** The number on each plate is how many mains that person could order. Below it, each place that's ruled out says why, and offers the nearest time that day at which it would work, if there is one.
4. **Open a restaurant** to pick dishes and see the bill, read the whole menu with a verdict for each diner, compare its other sittings, or copy the plan for your friends.

## Typing a food

- A food is found by its name, or by an everyday word for it such as "milk" or "shrimp", singular or plural. Capitals and outer spaces don't matter, and part of a word will do. A suggestion shows the food's own name, so "chicken" offers poultry, and means all of it.
- A food that's named in full is suggested first, and Enter adds it. Next come foods that have the text in their own name, and then the rest. "Nut" and "nuts" name both peanuts and tree nuts, and each can still be picked alone.
- If all that a word names is on the list, the box says "Already on the list.", Enter only clears it, and Save works. Part of a word isn't enough for that, since "tea" doesn't mean steak, so the box asks for it to be finished or cleared.
- **No list knows every word.** The box knows those in site/src/rules/food_search.stet. When nothing matches, it says so and suggests trying the kind of food, and Save is refused until the word is changed or cleared. "Yogurt" has to be entered as dairy, and a food that's of none of the page's kinds, such as celery, can't be entered at all.

## The rules it keeps

These are proved, for any menus, party and time. The claims are in site/src/rules.

- **A restaurant qualifies exactly when every diner has a main that they can eat, and that's being served at that time.** That covers dishes kept for certain meals or days, and sittings that run past midnight, including Sunday's into Monday. Nothing qualifies for an empty party.
- **A dish with unlisted ingredients never counts for someone with a restriction.**
- **Every substitution that's relied on is in the order.** With just those made, nothing that the diner avoids is on their plate, even in a substitute. Each is one that the kitchen offers and the diner needs, and is the cheapest that would do.
- **Surcharges are included exactly.** An order costs its menu price plus each of its surcharges, once, in whole cents. A bill is the sum of its orders.
- **Places are ranked by the diner with the fewest choices,** and no main that a diner could have is left off their choices.

These are proved of the food box, for any text and any list.

- **If the text names foods in full, and one isn't on the list, the first suggestion is just those foods.** No other food ever comes first for such a text.
- **The check that Save makes refuses** text that names a food that isn't on the list, and any text that names no food, unless it's blank. It refuses nothing else.

These are only tested.

- Which foods each diet rules out. Which foods are in each ingredient is a table written by hand, and is only spot-checked. The proofs take both as given.
- Which foods a word names or matches, and that the form keeps the food box's three rules: a food's full word and Enter leaves it on the list, and adds no food that the word doesn't name; typing or picking a suggestion never takes a food off; and a typed food that isn't on the list is never dropped in silence. Page tests type every word, and try generated lists.
- How ties are broken, which orders go on the bill, the filters, and that the time offered for a ruled-out place is the nearest.
- All that the page draws, including that it names each substitution, and the forms and saving. Page tests read the figures back, and compare them with answers worked out by hand, or by a separate plain model (site/src/model.tests). The search is also compared with that model for generated parties and times.

## Where the spec is silent

- A dislike is a restriction, and is kept as strictly as an allergy. So olive oil counts as olives. Being a child isn't a restriction. Shared fryers and other traces aren't modeled.
- A main from the kids' menu counts only for a child, who may also order from the rest. Starters and desserts never count.
- The likely bill has each diner's middle-priced choice, or the dearer of two in the middle. It has no tax, drinks or tip. The budget filter splits it evenly.
- A tie goes to the diner with the next fewest choices, and so on, and then to the lower bill.
- A day runs from 5 am to 5 am, so Friday at 1 am means Friday night, as the page says. Friday's special is served until Friday's last sitting ends.
- A kitchen serves at its opening minute, and not at its closing one. Times go in half hours, as all the town's hours do.
- A party has at most twelve diners, each with their own name. It's saved in the browser and shared between tabs, and each tab has its own time. Picks last while their restaurant is open, and filters until a reload.

## The code

- site/src/rules has the rules, with no vars or views.
- site/src/town has the data: sixteen cuisines, each with five restaurants that draw their menus, prices and substitutions from its recipes by a fixed seed.
- site/src/plan.stet has the state, words.stet the wording, and views/ the views, each beside its styles.

The page uses Stet's look, data_table, dialog, tabs, toasts, MultiSelect, avatar and icons. It leaves out menus, since its selects have plain options, and tooltips, since every reason is written where a finger can reach it. The ranking and the opening hours don't use data_table: the first is a list of cards whose order is the answer, and the second is rows of buttons with no columns.
