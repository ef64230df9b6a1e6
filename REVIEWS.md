# Reviews

## 2027-01-07, of 121c880 (whole eggs)

### What was tried
- About 200 marks and short methods in the built program, scaled with its keys and read from the saved card: the names of eggs, portions, reserves, twins, ranges, times, temperatures and cookbook wording.
- 160,000 generated methods that divide and reserve, mostly eggs, and 150,000 of jumbled words. None panicked. In the first set no amount was 0, and a count such as 1½ eggs came only after a reserve. 1,000 divided ranges of eggs took under a second.
- 30,000 generated methods with no eggs, against the program from before the ticket. Only one differed, which had shown a 0.
- A file with CRLF, one with control characters, one cut short, one replaced while open, a linked recipe, a linked card, pasting, undo, and 16,000 random keys on screens from 1 by 1 up. No saved text was lost, and nothing crashed.

### Bugs, worst first
Each recipe begins "Serves 4". None gets a notice, unless that's said.

**1. "1 large or 2 small" is half scaled.**
- Input: `Chop [1 large or 2 small onions].` at 8.
- Right: both counts doubled, or the mark flagged, as `[1 large onion or 2 small onions]` is. README.md says that a count straight after "or" is flagged, and rule 8 of NOTES.md says that an amount is scaled whole or I'm told.
- Seen: "2 large or 2 small onions", on the list and in the step. A cook with small onions uses half as much as is needed. Likewise `[2 large or 3 medium eggs]` gives "4 large or 3 medium eggs", `[2 fresh or 4 dried bay leaves]` gives "4 fresh or 4 dried bay leaves", and `[1 large (or 2 small) leek]` gives "2 large (or 2 small) leeks".

**2. An ingredient is listed by its first adjective alone, and is added to others that share it.**
- Input: `Beat [2 medium to large eggs]. Chop [1 medium to large onion].` at 4 and at 5.
- Right: two items, the eggs and the onion, with 3 eggs at 5, or else a notice. NOTES.md does say that a name ends at "to" or a comma. But its rules 5 and 14 say that every ingredient is named on the card or has a notice, and the ticket rounds eggs "whatever words describe" them.
- Seen: the whole list is "3 medium, divided". At 5 it's "3¾ medium, divided", and the step reads "Beat 2½ medium to large eggs. Chop 1¼ mediums to large onion."
- Also: `Rub in [100 g cold, unsalted butter]. Add [50 g cold, cooked rice].` lists only "150 g cold, divided". `[200 g ready to roll icing]` and `[100 g ready to eat apricots]` list as "300 g ready, divided". `[3 organic, free-range eggs]` at 3 lists "2¼ organic".

**3. A grade in parentheses is scaled as if it were an amount.**
- Input: `Brown [1 lb ground beef (80/20)].` at 8.
- Right: "2 lb ground beef (80/20)", or a notice. 80/20 is the lean and the fat, and rule 11 says that scaling changes none of my other words.
- Seen: "2 lb ground beef (8)", on the list and in the step, so the card no longer says what to buy. `[1 lb shrimp (16/20)]` gives "2 lb shrimp (1½)", and `[500 g flour (550)]` gives "1 kg flour (1100)". Even at 4, two marks of that beef list as "2 lb ground beef (8), divided".

**4. Eggs by the dozen or by volume are rounded to whole dozens, pints or spoons, in some spellings.**
- Input: `Add [1 doz eggs].` at 5 and at 6.
- Right: "1¼ doz eggs" and "1½ doz eggs", as before the ticket, which says that eggs by volume or by the dozen are as today. README.md asks for "of" after a measure that it doesn't list, but warns only of a wrong ending.
- Seen: "1 doz eggs" at 5, which is 12 for 15, and "2 doz eggs" at 6, which is 24 for 18. `[1 pt egg whites]` at 6 is "2 pt", and was 1½. `[2 fluid ounces egg whites]` at 5 is 3, and was 2½. `[a half-dozen eggs]` and `[1 dessertspoon beaten egg]` both stay at 1 for 5.

**5. Some counts of eggs still come out as fractions.**
- Input: `Add [1 egg room temperature].` at 6.
- Right: 2 eggs, by the ticket and rule 17. The plural, `[3 eggs room temperature]`, is rounded.
- Seen: "1½ egg room temperatures". `[1 egg yolk only]` at 6 is "1½ egg yolk onlies". At 3, `[3 eggs; beaten]`, `[3 eggs(large)]` and `[3 large eggs*]` all have 2¼.

**6. The five of "five spice" is scaled.**
- Input: `Add [five spice powder].` at 8.
- Right: "five spice powder", with no amount. NOTES.md says that this five is part of the name.
- Seen: "10 spice powder". `Add [1 tsp five spice]. Rub in [the five spice].` reads "Rub in the 10 spice", and is wrongly flagged as being in another kind of unit, even at 4.

### For the owner to decide
README.md or NOTES.md allows each of these, but a cook could be hurt by it.
- **A small share of egg can grow to a whole one, at the cost of the main share.** `Beat [4 eggs]. Set aside [an eighth of the eggs] for glazing. Mix in [the remaining eggs]. Brush with [the reserved egg].` at 2 gives the glaze 1 egg for ¼, and the dough 1 for 1¾. The ticket says that a count under one is as today. This is the second open question in NOTES.md, whose example moves far less, and no proof limits the move.
- **The list can still ask for part of an egg.** `Take [2 eggs]. Add [1 egg].` at 3 lists "2¾ eggs". This is the first open question.
- **Separate eggs all round the same way.** Three marks of `[1 egg]` list 6 eggs at 6, for 4½, and 3 eggs at 5.
- **A halved range can lose its low end.** `Take [2-3 eggs]. Beat [1 of the eggs]. Add [the remaining eggs].` at 2 asks for 2 eggs, where the exact range is 1 to 1½.
- **Whites and yolks can disagree.** `Beat [3 egg yolks] and [3 whites].` at 3 gives 2 yolks and "2¼ whites".
- **A notice of too much doesn't match the eggs that are shown.** `Take [3 eggs]. Beat [4 of the eggs].` at 2 reads "Take 2 eggs. Beat 2 of the eggs.", and says that this takes ½ more than remains.
- **A shortened name can find a different food.** After `[200 ml chicken stock]` alone, `[half the chicken]` is half of the stock. After `[3 egg yolks]` alone, `[2 of the eggs]` takes yolks.

## 2027-01-07, of b694cb8 (what's set aside, sizes and the screen)

The code is the same as in the review above, so its six bugs are still open. They aren't repeated here.

### What was tried
- About 300 short methods and "Serves" or "Makes" lines in the built program, read from the saved card. Most set something aside, mix it or use it again, and the rest have shares, sizes, units and plurals.
- 20,000 generated divisions of weights, volumes and counts, with the card's text read back and added up. Each came to its total, and no portion was more than a quarter off.
- 60,000 generated methods with mixtures, reserves, twins, ranges and accented names. None panicked.
- In a real terminal: scrolling a long list and a step that's taller than the screen, tabs and wide letters, the editing keys, changing the "Serves" line while scaled, a missing folder, and a file that isn't UTF-8. A key takes under 0.1 s in a recipe of 2,000 steps.

### Bugs, worst first
Each recipe begins "Serves 4", unless it has a "Makes" line, and " / " begins a new line. None gets a notice, unless that's said.

**1. Oil that's been cooked with can be taken again, and too much isn't flagged.**
- Input: `Measure [3 tbsp oil]. / Brown [500 g beef] in [2 tbsp of the oil] and set aside. / Fry [1 onion] in [the remaining oil]. / Fry [2 carrots] in [2 tbsp of the oil]. / Return [the beef] to the pan.`
- Right: step 4 is flagged, as it is without "and set aside", or if the last two steps are swapped. SPEC.md and rule 2 say that taking more than remains is flagged. NOTES.md lets a portion draw on a mixture that isn't used yet, but this oil is on the beef, and a cook can't get it back.
- Seen: the list has 3 tbsp, and the steps use 2, 1 and 2. With `[the remaining oil]` in step 4 too, it's 1 tbsp in step 3 and 2 tbsp in step 4.
- Also: `Weigh [200 g sugar]. / Whisk [2 eggs] with [150 g of the sugar] and set aside. / Add [the remaining sugar]. / Sprinkle with [150 g of the sugar]. / Fold in [the egg mixture].` uses 350 g of 200.

**2. "Set the rest aside" reserves the part that was used.**
- Input: `Grate [200 g cheese]. / Stir in [150 g of the cheese] and set the rest aside. / Top with [the reserved cheese].`
- Right: the reserved cheese is 50 g, or has no amount. NOTES.md says that such words mean the marks just before, but these say that they don't.
- Seen: "Top with the reserved cheese (150 g)", so the steps use 300 g of 200. The only notice is that 50 g is left over. "Reserving the rest" and "keep the rest for later" do the same.
- Also: with `Top with [the remaining cheese]`, the 50 g is right, but I'm told that the cheese was never used again, and to use it as `[the reserved cheese]`. Adding that step takes another 150 g, and clears every notice.

**3. "The reserved sugar" is sugar that's already gone in with a mixture.**
- Input: `Weigh [200 g sugar] and set aside [50 g of the sugar]. / Whisk [2 eggs] with [the remaining sugar] and set aside. / Fold in [the egg mixture]. / Sprinkle with [the reserved sugar].`
- Right: 50 g in the last step, and no notice, as there is with `[the sugar mixture]` in step 3. The other 150 g has been used.
- Seen: "Sprinkle with the reserved sugar (150 g)". The notice says that step 1's sugar is never used again, and to write `[the reserved sugar]`, which I did.
- Also: `Weigh [200 g sugar]. / Whisk [2 eggs] with [half the sugar] and set aside. / Fold in [the egg mixture]. / Add [the remaining sugar]. / Sprinkle with [the reserved sugar].` gives 100 g three times, with no notice. A second `[the remaining sugar]` there is flagged.

**4. There's no reminder for "Remove from the heat and set aside" as a step of its own.**
- Input: `Toast [50 g almonds]. / Remove from the heat and set aside. / Serve.`
- Right: a reminder for the almonds, by SPEC.md and rule 6. There is one if step 2 is "Set aside." README.md lists the words that set something aside, and doesn't give this limit.
- Seen: nothing to check. The same goes for "Let cool and set aside.", "Reserve.", "Reserve for later." and "Tip into a bowl and set aside.", though that last gets its reminder on the same line as the almonds.

**5. Scaling drops "half" or "quarter" from the name of what's counted.**
- Input: `Serve [4 quarter pounders].` and `Roast [2 half chickens].` at 8.
- Right: "8 quarter pounders" and "4 half chickens", or a notice. Rule 11 says that scaling changes none of my other words.
- Seen: "2 pounders" and "2 chickens", on the list and in the step. `[6 half peaches]` gives "6 peaches", and `[4 quarter chickens]` at 5 gives "1¼ chickens".

**6. The size of a can or a tin is scaled if it has no count.**
- Input: `Add [400 g can tomatoes].` and `Line a [20 cm tin].` at 8.
- Right: "2 x 400 g cans", or a notice. README.md says that a size stays as it's written, and `[14-ounce can beans]` and `[14-16 oz can corn]` are both flagged.
- Seen: "800 g can tomatoes", and "Line a 40 cm tin", which holds four times as much. At 6, `[14 oz can beans]` is "1 lb 5 oz can beans".
- Also: `Makes 8in cake` and `Makes 8” cake` are taken for 8 servings, so twice the flour "Makes 16in cake". With a straight `"`, or as `Makes 9-inch pie`, the line doesn't count, as README.md says of `Makes 20 cm cake`.

**7. Page Down skips items of the shopping list in a short window.**
- Input: 20 ingredients and five notices, in a terminal of 80 by 20, and then Page Down to the end.
- Right: every item is shown on the way.
- Seen: items 1 to 7, 9 to 15, and 14 to 20. The eighth only shows on the way back up. With 18 rows, two are skipped.

### For the owner to decide
README.md or NOTES.md allows each of these, or doesn't rule it out, but a cook could be hurt by it. Only the last has any warning.
- **A spoonful can stand in for the main amount.** `Weigh [300 g flour]. Dust the board with [1 tbsp flour]. Add [half the flour], then [the remaining flour].` gives 1½ tsp for each, since a portion is of the latest amount. Likewise `Chop [100 g nuts]. Set aside [20 g nuts] for the top. Add [the remaining nuts].` lists 120 g, and gives 20 g as what remains.
- **"Half the melted butter" can be more than was melted.** `Weigh [100 g butter]. Melt [40 g of the butter]. Brush with [half the melted butter]. Rub in [the remaining butter].` brushes with 50 g and rubs in 10 g, since the melted part wasn't set aside.
- **Two reserves are used last first, whatever they were for.** After 50 g of the sugar is set aside "for the top" and 20 g "for the tin", `Dust the top with [the reserved sugar]` gives 20 g, and the tin then gets 50 g.
- **Using the oil clears the reminder for the beef.** `Brown [500 g beef] in [2 tbsp oil] and set aside. / Fry [1 onion] in [the oil]. / Serve.` has nothing to check.
- **Different foods are added up if a note tells them apart.** `[100 g chocolate (dark)]` and `[100 g chocolate (white)]` list as "200 g chocolate, divided". So do `[100 g sugar, brown]` and `[100 g sugar, caster]` as sugar.
- **A share in figures isn't a portion, though one in words is.** After `[200 g sugar]`, `[half sugar]` is 100 g. But `[1/2 sugar]` lists "200 g + ½ sugar", and `[the remaining sugar]` is then "½".
- **A second line of servings becomes a step, and isn't scaled.** `Serves 4 / Makes 12 buns` at 8 has twice the flour, and "1. Makes 12 buns".
- **Small spoons aren't friendly fractions.** `[1/8 tsp nutmeg]` at 3 is "3/32 tsp". At the original servings, a fifth of a cup is "3 tbsp + 0.6 tsp".
- **The rescued copy of a private recipe can be read by anyone.** A recipe of mode 600 gets a FILE.unsaved-1 of mode 644. README.md warns of this only for the card.
- **A recipe in a mistyped folder opens, but can't be saved.** `tmp/main nodir/soup.txt` starts a new recipe, and I'm only told when I save. There's no way to save it elsewhere, so unless I make that folder, the only way to quit is to discard it.
