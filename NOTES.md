# Notes

## Rules that must always hold
1. The portions of a divided ingredient, with whatever is left, add up exactly to its total. That's true of the rounded amounts that I'm shown, too, in each measure that they show and at each end of a range.
2. If I take more than remains, I'm told, and if I don't, I'm not. For a range, that's what remains at its low end.
3. Changing the servings changes only a mark's amounts, their units and the ending of the thing that's counted. It never changes an oven temperature, a time or any of my other words. The "of one" of "½ of one of the potatoes" is part of the amount.
4. Going back to the original servings gives me my original amounts, however they were rounded on the way.
5. Everything that I mark is on the shopping list, in the order that I first use it, and is named on the card above the method, or else it has a notice.
6. If I set something aside and never use it again, I'm told. Adding more of that ingredient never clears the reminder.
7. What I've written isn't lost unless I choose to discard it.
8. An amount that I marked is scaled whole, with both measures of a twin or both ends of a range by the same ratio. Otherwise none of it is, and I'm told.
9. Taking a portion of an earlier amount never adds to what I have to buy.
10. A portion is never taken from one ingredient when its words fit another just as well.
11. I'm never shown one ingredient's amount as the amount of a mixture.
12. No range that's worked out for me runs backwards.
13. In a scaled recipe, any count of one egg or more that's worked out for me is a whole number. Rule 1 comes first in two places: a sum on the list that takes in less than one egg, and the parts of a reserved range whose low end hasn't an egg for each of them.
14. Nothing is rounded to zero, and no amount is ever shown as 0. If rounding leaves the rest of a range with nothing, it's given no amount.
15. A portion that's in a mixture I've used is never handed out again, even as `[the melted butter]`.

## Other rules
These are the ones that neither SPEC.md nor README.md gives.

### Reading a mark
- "Another", "a further" and "an extra" add to the list, and with no number they add one. "The other" and "the last" mean "the remaining", and "that", "this", "those" and "these" mean "the".
- A number with a comma is flagged, and is neither listed nor scaled. So is one with a no-break or thin space between its figures, though anywhere else in a mark that's a plain space. A lone "c" is Celsius, and not a cup.
- In a mark that begins with no amount, a number in the name is flagged, unless it's in words and is joined to the name, as in "three-cheese blend", or is the five of "five spice". "A" counts as one after "of", "from", "plus" or "and".
- After "plus", "and" or "+", only "each" makes a size, even in a mark that counts cans.
- A share in words straight before a name, as in `[half sugar]`, is a portion only if the latest amount with that name is a weight or a volume. A twin's second measure counts for that, unless its first is a bare count. Otherwise it adds to the list. The name may be the end of an earlier one, so `[half sugar]` finds "caster sugar", but `[half lemon]` doesn't find "lemon juice".
- Only the words in the brackets count, so "the [butter]" is a bare name. A bare name uses nothing that was set aside, and adds "+ extra" just once to a measured item.

### Names
- A note may also begin at a parenthesis, "at", "for" or "from", and isn't scaled unless it's a twin's second measure. A comma, a parenthesis or a "to" that follows only sizes and describing words, as in "large (6 oz) steaks", is part of the name, unless no food comes after it, as in "dried to taste".
- Words of preparation before a name are part of it, and with no other name, as in `[1 tsp dried]`, they are the name.
- The thing that's counted comes before any "of", "in", "with" or "without", so `[1 anchovy in oil]` doubles to "2 anchovies in oil". An unknown word such as "blitzed" never gets an ending.
- Amounts of one name are added up on the list, whatever their case or plural. Pepper and peppers are the exception, even in a longer name such as "red pepper". A new mark is the vegetable if it's plural or has a bare count, and otherwise the spice. "The pepper" is whichever there is, and is flagged if its words fit both, even if one has exactly that name.
- In a shortened name, a hyphenated word is one word. If a later mark's words fit nothing, a first word such as "melted" or "warm" is dropped. So "the dried tomatoes" finds "tinned tomatoes", but "the unsalted butter" never finds "salted butter", and nor does "the rapeseed oil" find "olive oil" or "the cool milk" find "milk".
- `[the other half]` needs the ingredient's name even after "pecan halves", which `[the remaining halves]` does find.

### Portions
- A portion has to come after its amount, and one that's flagged takes nothing. An amount that's never divided counts as used whole.
- `[zest of the lemon]` is a vague portion of an earlier lemon, and isn't listed. `zest of [the lemon]` gives no notice.
- "The remaining" goes back to the latest amount that's part used, with or without a number. Once an amount is used up, "the remaining" or a measured portion draws on what was set aside from it, unless that's mixed in.
- A part of "the reserved butter" or "the melted butter" comes from what was set aside, even if more has been measured since, and a share is a share of that. "The remaining melted butter" does so once some of it has been used. Of several set-aside portions the latest with some left is meant, but a measured part prefers one that has just that much, and then one that has enough.

### Setting aside
- If the words that set something aside name no mark and no rest, they mean the marks just before.
- An unmarked rest that's set aside is coloured as a mark is, and has no amount in its step. It's what's left of the very amount that its portion came from, even if that's a reserve or a mixture. It's set aside by itself, and never with the marks before it.
- Only a mark uses something again. A portion that's set aside needs a mark that says which part is meant, as "the reserved sugar" does. A word such as "melted" does so only if that portion's own words have the verb, as in "melt it and set aside" or "set it aside to melt". "Mixture" does so if it was set aside with another ingredient, or after "mix".
- What's set aside again from a mixed-in portion is mixed in too. A mixture that's first used by a part of a portion, as in "half the reserved sugar", leaves the rest of that portion to be taken, but no other portion in it. A mark that's flagged doesn't use a mixture up.
- The side panel says what's made along the way, and the card names those things in order of first use. A bare name for more of one is made too. If an amount of it is bought, it's on the list instead.

### Mixtures
- A share of "the flour mixture" doesn't make the flour "divided". Once one is taken, the rest has no amount either, even as "the remaining flour". A notice of too much, or of some left over, gives a share of the mixture. For a range that's a share of the low end, or of the high end if nothing is left at the low one.
- If the flour was divided by name first, its mixture holds the portion that was set aside as a mixture, or else the latest portion that wasn't set aside. With no such portion, or if it's first called "the remaining flour mixture", it holds all that's left, which the side panel gives as "the rest".
- A measured part of a mixture is scaled, takes nothing and clears no reminder, and I'm asked for a share. With no "the", `[250 g flour mixture]` is something to buy, like "stuffing mixture", and is an ordinary ingredient.

### Units and rounding
- A teaspoon is 5 ml, a tablespoon 15 ml and a cup 240 ml. Weights and volumes are never converted to each other, and nor are grams and ounces, or pints and anything else.
- A measure such as a heaped tablespoon keeps its word and its unit at any servings, and is added up with, or taken from, only the very same measure. So "heaped" isn't "heaping", though "tablespoon" is still "tbsp".
- An amount is small for its unit, and so may move by a quarter, if its exact size is under 3 g, 3 ml, 1½ tsp or 1½ oz; under 12 pinches, dashes, drops, splashes, knobs or handfuls; under ¼ of a fl oz, a pint, a quart, a gallon, a stick, a dozen or a measure such as a packed cup; or under 3 of anything else. So 1¾ pinches become 2, and ⅞ of a lemon becomes 1. A total, each portion and what's left are each judged by their own size, in the unit that the total was measured in.
- If portions of eggs don't add up once each is rounded, those that were moved furthest give or take an egg, and in a tie the earlier one has more. None is left with less than one. Portions of less than one egg stay as they'd be for anything else if they come to whole eggs that the total can spare. Otherwise they share the nearest number of whole eggs, and at least one. If there's none to spare, the smallest of the other portions shares its egg with them.

### Twins
- Each measure of a twin is rounded by itself. A bare count that's its second measure gives the name its ending only if it comes before the name.
- The list sums a twin's first measures. The sum of the second follows the name, if every amount of that item has one and the list would add them up, which it doesn't for spoons and millilitres. It says "about" if any of them does. A bare name's "+ extra" is no amount.
- A worked-out portion of a twin shows both measures, as in "1 cup / 120 g", with no "about". So does a notice.
- A measured portion of a twin uses the measure in its own unit, or else the first that it converts to. Once that's settled, every portion of the amount or of what's set aside from it, earlier or later, is shown in that measure alone, and one that doesn't convert to it is flagged. The other measure is rounded as if it weren't divided.

### Ranges
- A range is written "4-6 cloves" if its ends come out in the same single unit, and otherwise "800 g to 1.2 kg". The ending follows the high end, and ends that meet are one amount. At the original servings the list gives a lone range with a hyphen, in the unit that I used. A plain amount that's added to a range adds to both ends.
- A notice of too much gives the excess at the low end. For a share of a reserve that has no low end, it says "up to".
- A rest whose low end is nothing reads "up to 2 tbsp", and one with no amount at all is "the rest" in the side panel and in a notice. Either can still be used, set aside or left over.
- A share of a whole range can't come out of a measured part that was set aside, since what's left would run backwards. It's flagged.
- Each end of a range is rounded as a plain amount is. If that would make a range run backwards, or give a measured portion two sizes, the ends are rounded together, within the same limits.
- If a range of eggs has to have its ends rounded together, each part of the low end gets whole eggs, and the high end adds to them. If the low end hasn't an egg for each part, the parts are rounded as for anything else, from the ends as they're shown. If that gives a count such as 1½, the low end is raised to an egg for each part, or to the high end if that's fewer, unless it's that of a reserve. So 1-2 eggs, less a measured half, is shown as 2, in parts of 1 and 1.

### Servings and the words of a scaled amount
- The second number of a range of servings is left out if the two meet.
- When the count on a "Makes" line moves to or from one, the thing that's counted gets its ending, as in a mark. For a range, that's the second number. A unit such as "kg" or "dozen" gets none, and a "Serves" line keeps its words.
- Editing the "Serves" line says what the written amounts are for, and scales nothing.
- Where a count would come straight before another figure, on the list or in a scaled step, an "x" goes between them, as in "2 x 400 g cans".
- A bare count under one gets "of one" before "of the", "of those" and the like, in a scaled step and in a notice of what's left over. That notice says "½ of the lemon" if there's just the one.

### Saving
- A card is saved even if there are notices, and lists them under "To check".
- If another program has changed the recipe's file, the first save is refused, and the second replaces it.
- If a signal or a closed terminal ends the program, unsaved changes go to FILE.unsaved-1, or the next free number.
