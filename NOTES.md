# Notes

## Rules that must always hold
1. The portions of a divided ingredient, with whatever is left, add up exactly to its total. That's true of the rounded amounts that I'm shown, too, in each measure that they show and at each end of a range.
2. If I take more than remains, I'm told, and if I don't, I'm not. For a range, that's what remains at its low end.
3. Changing the servings changes only marked quantities, and never an oven temperature or a time.
4. Going back to the original servings gives me my original amounts, however they were rounded on the way.
5. The shopping list has everything that I marked, in the order that I first use it.
6. If I set something aside and never use it again, I'm told.
7. What I've written isn't lost unless I choose to discard it.
8. An amount that I marked is scaled whole, or I'm told that it isn't.
9. Taking a portion of an earlier amount never adds to what I have to buy.
10. A portion is never taken from one ingredient when its words fit another just as well.
11. Scaling a mark changes its amounts, their units and the ending of the thing that's counted, and none of my other words. The "of one" of "½ of one of the potatoes" is part of the amount.
12. I'm never shown one ingredient's amount as the amount of a mixture.
13. Adding more of an ingredient never clears the reminder for something that I set aside.
14. Every ingredient that I mark is named on the card above the method, or has a notice.
15. Both measures of a twin, and both ends of a range, are scaled by the same ratio, or neither is and I'm told.
16. No range that's worked out for me runs backwards.
17. In a scaled recipe, any count of one egg or more that's worked out for me is a whole number. Rule 1 comes first in two places: a sum on the list that takes in less than one egg, and the parts of a reserved range whose low end hasn't an egg for each of them.
18. Nothing is rounded to zero, and no amount is ever shown as 0. If rounding leaves the rest of a range with nothing, it's given no amount.
19. A portion that's in a mixture I've used is never handed out again. That holds for `[the melted butter]` too, which then has no amount, and `[half the melted butter]` is flagged.

## Other rules
- If an ingredient is measured twice, "half the sugar" is half of the latest amount.
- "Set aside" covers a spare part of an ingredient, and also something made along the way. Any part of a divided ingredient that's left over is pointed out too.
- After "plus", "and" or "+", only "each" makes a size, even in a mark that counts cans.
- `[zest of the lemon]` is a portion of an earlier lemon, so it's flagged as needing an amount, and isn't listed. `zest of [the lemon]` gives no notice.
- An amount that's never divided counts as used whole. Amounts of one name are added up on the list, whatever their case or plural.
- Pepper and peppers are the exception, even in a longer name such as "red pepper". A new mark is the vegetable if it's plural or has a bare count, and otherwise the spice. "The peppers" is the vegetable. "The pepper" is whichever there is, and is flagged if its words fit both, even if one has exactly that name.
- A name ends at a comma, a parenthesis, or "at", "for", "to" or "from". What follows is a note, and isn't listed or scaled, unless it's a twin's second measure. A comma, a parenthesis or a "to" that follows only sizes and describing words, as in "large (6 oz) steaks", is part of the name, unless no food comes after it, as in "dried to taste".
- Words of preparation at the end of a name are a note too. Before the name they're part of it, and with no other name, as in `[1 tsp dried]`, they are the name.
- The thing that's counted comes before any "of", "in", "with" or "without", so `[1 anchovy in oil]` doubles to "2 anchovies in oil". An unknown word such as "blitzed" never gets an ending.
- A later mark may use any unbroken run of whole words from an earlier name, and a hyphenated word is one word. An ingredient with exactly that name wins. Otherwise, if the words fit two ingredients, the mark is flagged.
- If a later mark's words fit nothing, a first word such as "melted" is dropped. So "the dried tomatoes" finds "tinned tomatoes", but "the unsalted butter" never finds "salted butter", and nor does "the rapeseed oil" find "olive oil".
- A part with no name, such as `[the rest]` or `[the other half]`, takes nothing, and I'm told that it needs the ingredient's name. That holds even after "pecan halves", which `[the remaining halves]` does find.
- A share in words straight before a name, as in `[half sugar]`, is a portion if the latest amount with that name is a weight or a volume. A twin's second measure counts for that, unless its first is a bare count. Otherwise it adds to the list. The name may be the end of an earlier one, so `[half sugar]` finds "caster sugar", but `[half lemon]` doesn't find "lemon juice".
- A portion has to come after its amount. One that's flagged takes nothing.
- "Another", "a further" and "an extra" add to the list, and with no number they add one.
- "The other" and "the last" mean "the remaining", and "that", "this", "those" and "these" mean "the".
- "The remaining" goes back to the latest amount that's part used, with or without a number. Once an amount is used up, "the remaining" or a measured portion draws on what was set aside from it, unless that's mixed in.
- A part of "the reserved butter" or "the melted butter" comes from what was set aside, even if more has been measured since, and a share is a share of that. "The remaining melted butter" does so once some of it has been used. Of several set-aside portions the latest with some left is meant, but a measured part prefers one that has just that much, and then one that has enough.
- What's set aside again from a mixed-in portion is mixed in too. A mixture that's first used by a part of a portion, as in "half the reserved sugar", leaves the rest of that portion to be taken, but no other portion in it. A mark that's flagged doesn't use a mixture up.
- A teaspoon is 5 ml, a tablespoon 15 ml and a cup 240 ml. Weights and volumes are never converted to each other, and nor are grams and ounces, or pints and anything else.
- A spoon or a cup such as a heaped tablespoon is a measure of its own. It keeps its word and its unit at any servings, and is added up with, or taken from, only the very same measure. So "heaped" isn't "heaping", though "tablespoon" is still "tbsp".
- A number with a comma is flagged, and is neither listed nor scaled. So is one with a no-break or thin space between its figures, though anywhere else in a mark that's a plain space. A lone "c" is Celsius, and not a cup.
- In a mark that begins with no amount, a number in the name is flagged, unless it's in words and is joined to the name, as in "three-cheese blend", or is the five of "five spice". "A" counts as one after "of", "from", "plus" or "and".
- If the words that set something aside name no mark and no rest, they mean the marks just before, which count as used when any one of them is. A sentence that begins with "grease" or "line" sets aside only the marks that it names, as in "and set aside [50 g sugar]".
- An unmarked rest that's set aside is coloured as a mark is, and has no amount in its step. It's what's left of the very amount that its portion came from, even if that's a reserve or a mixture. It's set aside by itself, and never with the marks before it.
- A bare name such as `[salt]` always means some more. It uses nothing that was set aside, and adds "+ extra" once to a measured item. Only the words in the brackets count, so "the [butter]" is bare. More of something that's made along the way is made too.
- Only a mark uses something again. A portion that's set aside needs a mark that says which part is meant, as "the reserved sugar" does. A word such as "melted" does so only if that portion's own words have the verb, as in "melt it and set aside" or "set it aside to melt". "Mixture" does so if it was set aside with another ingredient, or after "mix".
- A share of "the flour mixture" has no amount in a step, the side panel or a notice, and doesn't make the flour "divided". A notice of too much, or of some left over, gives a share of the mixture. Once a share is taken, the rest has no amount either, even as "the remaining flour".
- If the flour was divided by name first, its mixture holds the portion that was set aside as a mixture, or else the latest portion that wasn't set aside. With no such portion, or if it's first called "the remaining flour mixture", it holds all that's left, which the side panel gives as "the rest".
- A measured part of a mixture is scaled, takes nothing and clears no reminder, and I'm asked for a share. With no "the", `[250 g flour mixture]` is something to buy, like "stuffing mixture", and is an ordinary ingredient.
- Something that's first marked with "the" as it's set aside, such as "the pasta water", is made along the way. The side panel says so, and the card names it below the ingredients, after "Made as you go", in order of first use. If an amount of it is bought too, it's on the list instead.
- At the original servings nothing is rounded, so a third of 100 g is 33⅓ g. At others any amount but a count of eggs moves by at most 4%, or by up to a quarter if it's small for its unit, so that 1¾ pinches become 2, and ⅞ of a lemon becomes 1. The parts of a reserved portion are rounded from that portion as it's shown, and a sum on the list adds up the amounts as they're shown.
- An amount is small for its unit if its exact size is under 3 g, 3 ml, 1½ tsp or 1½ oz; under 12 pinches, dashes, drops, splashes, knobs or handfuls; under ¼ of a fl oz, a pint, a quart, a gallon, a stick, a dozen or a measure such as a packed cup; or under 3 of anything else. A total, each portion and what's left are each judged by their own size, in the unit that the total was measured in.
- If portions of eggs don't add up once each is rounded, those that were moved furthest give or take an egg, and in a tie the earlier one has more. None is left with less than one. Portions of less than one egg stay as they'd be for anything else if they come to whole eggs that the total can spare. Otherwise they share the nearest number of whole eggs, and at least one. If there's none to spare, the smallest of the other portions shares its egg with them.
- Each measure of a twin is scaled from what I wrote, and rounded by itself. A bare count that's its second measure gives the name its ending only if it comes before the name.
- The list sums a twin's first measures. The sum of the second follows the name, if every amount of that item has one and the list would add them up, which it doesn't for spoons and millilitres. It says "about" if any of them does. A bare name's "+ extra" is no amount.
- A worked-out portion of a twin shows both measures, as in "1 cup / 120 g", with no "about". So does a notice.
- A measured portion of a twin uses the measure in its own unit, or else the first that it converts to. The first that's accepted settles it for the whole amount, with all that's set aside from it. Every portion, earlier or later, is then shown in that measure alone, and one that doesn't convert to it is flagged. The other measure is rounded as if it weren't divided.
- A range is written "4-6 cloves" if its ends come out in the same single unit, and otherwise "800 g to 1.2 kg". The ending follows the high end, and ends that meet are one amount. At the original servings a step keeps my words, and the list gives a lone range with a hyphen, in the unit that I used.
- The list adds ranges end to end, and a plain amount adds to both ends.
- A share of a range is taken of each end, and a measured portion comes off both. A notice of too much gives the excess at the low end. For a share of a reserve that has no low end, it says "up to". A rest whose low end is nothing reads "up to 2 tbsp", and can still be used, set aside or left over.
- A share of a whole range can't come out of a measured part that was set aside, since what's left would run backwards. It's flagged, and takes nothing.
- A notice about a mixture gives a share of a range's low end, or of its high end if nothing is left at the low one.
- Each end of a range is rounded as a plain amount is. If that would make a range run backwards, or give a measured portion two sizes, the ends are rounded together, within the same limits.
- If a range of eggs has to have its ends rounded together, each part of the low end gets whole eggs, and the high end adds to them. If the low end hasn't an egg for each part, the parts are rounded as for anything else, from the ends as they're shown. If that gives a count such as 1½, the low end is raised to an egg for each part, or to the high end if that's fewer, unless it's that of a reserve. So 1-2 eggs, less a measured half, is shown as 2, in parts of 1 and 1.
- A rest that has no amount is "the rest" in the side panel and in a notice. It still has to be used.
- If the servings are a range, the first number is the servings. The second is scaled with it to the nearest whole number, halves up, and is left out if the two meet.
- Where a count would come straight before another figure, on the list or in a scaled step, an "x" goes between them, as in "2 x 400 g cans". At the original servings a step keeps my words.
- A bare count under one gets "of one" before "of the", "of those" and the like, in a scaled step and in a notice of what's left over. That notice still says "½ of the lemon" if there's just the one.
- When the count on a "Makes" line moves to or from one, the thing that's counted gets its ending, as in a mark. For a range, that's the second number. A unit such as "kg" or "dozen" gets none, and a "Serves" line keeps its words.
- The editor always shows the amounts as written. Editing the "Serves" line says what they're for, and scales nothing.
- A card is saved even if there are notices, and lists them under "To check". Each save replaces the card, unless a link makes it the recipe's own file.
- If another program has changed the recipe's file, the first save is refused, and the second replaces it.
- If a signal or a closed terminal ends the program, unsaved changes go to FILE.unsaved-1, or the next free number.
